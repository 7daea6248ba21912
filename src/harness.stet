// One physical harness, from its first test until it passes or is scrapped.
import error
import server/store
import ./assembly { mends }
import ./design { Design }
import ./diagnosis { Diagnosis }
import ./fault { Fault, are_workable }
import ./report { Report }
import ./rework { BlockedStep, FinishedStep, Requester, Rework, Worker, actions_of }
import ./wiring

// A harness is `held` if repairing it would take a pin past the limit on reinsertions.
pub type Status = untested | in_rework | held | awaiting_retest | passed | scrapped

pub data DesignChangeRecord { from: Text, supervisor: Text, at: Moment }

pub type Harness {
  pub readonly design: Text,
  pub readonly status: Status = :untested,
  pub readonly since: Moment,         // when it got that status
  pub readonly test_count: Size = 0,  // Tests are numbered from 1.
  pub readonly latest_full_test: Size? = none,
  pub readonly rework: Rework,
  // A step was blocked, so a test alone can't say what to repair.
  pub readonly needs_inspection: Bool = false,
  // The design that it was registered with, once that has been changed. Only the ranking needs it,
  // to know which design the rows of `PinFaults.counted` are about.
  first_design: Text? = none,
  pub readonly last_design_change: DesignChangeRecord? = none,
  pub readonly last_blocked: BlockedStep? = none,
} where (latest_full_test else 0) <= test_count
  // Nothing but a test passes a harness.
  claim every pub method except [record_test] {
    if @status == :passed { old @status == :passed }
  }
  claim every pub method {
    if (old self).withholds_repairs() and (old @rework).is_within_limit() { @withholds_repairs() }
  }

pub Harness is store.Row

// A harness that was held could get repairs by an order.
pub spec fn Harness.withholds_repairs(self) -> Bool {
  if @needs_inspection {
    @rework.only_inspects() and not @rework.is_held() and @status != :held
  }
}

// Whether it has steps, or could get them by an order.
pub spec fn Harness.has_work(self) -> Bool { not @rework.steps.is_empty() or @status == :held }

pub fn Harness.new(design_name: Str, intended: Design, now: Moment) -> Harness {
  Harness { design: design_name, since: now, rework: Rework(intended.reinsertion_limit) }
}

pub fn Harness.has_first_design(self) -> Bool { @first_design is none or @first_design == @design }

// A harness whose status stays the same keeps its place in the queue.
fn Harness.become(edit self, status: Status, now: Moment) {
  if status != @status { @since = now }
  @status = status
}

fn Harness.check_not_scrapped(self) {
  if @status == :scrapped {
    fail error.conflict("this harness was scrapped", code: "scrapped")
  }
}

// Withdrawing a step that a worker may have done would lose count of its reinsertions.
fn Harness.check_not_under_way(self) {
  if @rework.is_under_way() {
    fail error.conflict("a job on this harness is under way", code: "job_under_way")
  }
}

// A short can come and go, so no test can tell that it's gone.
fn Harness.check_no_short_waiting(self) {
  if @rework.has_short_waiting() {
    fail error.conflict("a short on this harness hasn't been separated", code: "short_waiting")
  }
}

pub fn Harness.scrap(edit self, now: Moment) {
  @check_not_scrapped()
  @rework.cancel()
  @become(:scrapped, now)
}

// Moves the harness from its `current` design to the `intended` one, which has this name.
pub fn Harness.change_design(
  edit self,
  current: Design,
  name: Str,
  intended: Design,
  supervisor: Str,
  now: Moment,
) {
  claim succeeds
    == (old @status != :scrapped
      and not (old @rework).is_under_way()
      and intended.connectors == current.connectors
      and (name == old @design or (old @rework).counts_fit(intended)))
  claim if fails or name == old @design { identical(self, old self) }
  claim if succeeds { @design == name }

  spec needs_retest = (old @status) is :in_rework | :held
    or (old @status == :passed and not wiring.join_same_pins(current.groups, intended.groups))
  claim if succeeds and name != old @design {
    if needs_retest {
      @status == :awaiting_retest
    } else {
      @status == old @status and @since == old @since
    }
  }

  @check_not_scrapped()
  @check_not_under_way()
  if intended.connectors != current.connectors {
    fail error.conflict("that design has different connectors", code: "different_connectors")
  }

  if name == @design { return }

  @rework.adopt_limits(intended)
  if @first_design is none { @first_design = @design }
  @last_design_change = DesignChangeRecord { from: @design, supervisor, at: now }
  @design = name

  // The test that passed it can't match a design that joins other pins.
  loses_pass = @status == :passed and not wiring.matches(current.groups, intended.groups)
  if loses_pass or @status is :in_rework | :held { @become(:awaiting_retest, now) }
}

// The status that this work gives a harness, after a failed full test or a finished step.
fn status_for(work: Rework) -> Status {
  if work.is_held() { return :held }
  if work.steps.is_empty() { :awaiting_retest } else { :in_rework }
}

// Returns whether the test matches the design. `diagnosed` gives a full test's jobs, unless the
// harness needs an inspection. It has no say in whether the test passes.
pub fn Harness.record_test(
  edit self,
  intended: Design,
  test: Report,
  diagnosed: Diagnosis,
  now: Moment,
) -> Bool {
  claim fails
    == (old @status == :scrapped
      or (test is :full(_) and ((old @rework).is_under_way() or (old @rework).has_short_waiting())))
  claim if succeeds and test is :full(full) {
    (@status == :passed) == wiring.join_same_pins(intended.groups, full.groups)
  }

  claim if test is :partial(_) and @status == :passed { old @status == :passed }
  claim if succeeds {
    @needs_inspection == (old @needs_inspection and not (test is :full(_) and @status == :passed))
  }

  // A failed full test gets the jobs that were diagnosed, and steps that mend them unless it's
  // held. `diagnose` claims that what it finds for such a test is workable, and isn't empty.
  claim if succeeds
      and test is :full(_)
      and @status != :passed
      and not @needs_inspection
      and are_workable(diagnosed.faults)
      and not diagnosed.is_empty() {
    @rework.has_jobs_for(diagnosed)
      and not @rework.jobs.is_empty()
      and if @rework.is_held() {
        @status == :held
      } else {
        @status == :in_rework
          and @rework.is_ready()
          and mends(actions_of(@rework.steps), diagnosed.faults)
      }
  }

  // After a blocked step, its one job is to inspect every connection that's missing or extra.
  claim if succeeds and test is :full(full) and @needs_inspection {
    @rework.jobs is [:inspection(it)] and it.mismatch.covers(intended.groups, full.groups)
  }

  @check_not_scrapped()
  if test is :full(_) {
    @check_not_under_way()
    @check_no_short_waiting()
  }

  matches = test.matches(intended)
  @test_count += 1
  match test {
    :full(full) => {
      @latest_full_test = @test_count
      if matches {
        @rework.cancel()
        @needs_inspection = false
        @become(:passed, now)
      } else {
        @rework.start(
          if @needs_inspection { diagnosis.inspect_all(intended, full.groups) } else { diagnosed }
        )
        @become(status_for(@rework), now)
      }
    }
    // A partial test can cast doubt on a pass, but only a full one shows what to repair.
    :partial(_) => if @status == :passed and not matches { @become(:awaiting_retest, now) }
  }

  matches
}

pub fn Harness.order_connectors(edit self, intended: Design, now: Moment) {
  claim if fails { identical(self, old self) }
  claim if succeeds {
    old @status == :held and @status == :in_rework and @rework.has_order_for(old @rework, intended)
  }

  if @status != :held {
    fail error.conflict("this harness isn't held", code: "not_held")
  }

  @rework.order_connectors(intended)
  @become(:in_rework, now)
}

pub fn Harness.claim_step(edit self, number: Int, worker: Worker, now: Moment) {
  @rework.claim_step(number, worker, now)
}

pub fn Harness.release_step(edit self, number: Int, by: Requester) {
  @rework.release_step(number, by)
}

pub fn Harness.block_step(edit self, number: Int, worker_id: Str, now: Moment) {
  claim if succeeds {
    @needs_inspection
      and @status == :awaiting_retest
      and @rework.jobs.is_empty()
      and not @rework.is_under_way()
  }

  @last_blocked = @rework.block_step(number, worker_id, now)
  @needs_inspection = true
  @become(:awaiting_retest, now)
}

// The last step sends the harness back to the bench, and no earlier one does.
spec fn Harness.is_retested_when_done(self) -> Bool {
  (@status == :awaiting_retest) == (@rework.steps.is_empty() and not @rework.is_held())
}

pub fn Harness.finish_repair(edit self, number: Int, by: Requester, now: Moment) -> FinishedStep {
  claim if succeeds {
    @is_retested_when_done() and @needs_inspection == old @needs_inspection
  }

  done = @rework.finish_repair(number, by, now)
  @become(status_for(@rework), now)
  done
}

pub fn Harness.finish_inspection(
  edit self,
  number: Int,
  worker: Worker,
  reported: List<Fault>,
  now: Moment,
) -> FinishedStep {
  claim if succeeds { @is_retested_when_done() and not @needs_inspection }

  done = @rework.finish_inspection(number, worker, reported, now)
  @needs_inspection = false
  @become(status_for(@rework), now)
  done
}
