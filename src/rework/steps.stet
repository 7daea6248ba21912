// Hands out the next step, and records how it ended.
part of rework

pub data Worker { id: Text, name: Text, skills: List<Skill> }

// Who asks to finish or release a step. A supervisor can do either for anyone, as when the step's
// holder has gone home.
pub type Requester = worker(Worker) | supervisor(name: Text)

// The record of a step that was done.
pub data FinishedStep {
  action: Action,
  worker: Text,  // who held it
  at: Moment,
  found: List<Fault>?,        // an inspection's findings
  finished_by: Text? = none,  // a supervisor who finished it for the worker
}

// The record of a step that couldn't be done.
pub data BlockedStep { step: Int, action: Action, worker: Text, at: Moment }

// ## Checking a request

// Fails unless this is the number of the next step.
fn Rework.next_step(self, number: Int) -> Step {
  position = @steps.find_where(step => step.number == number)
    else fail error.not_found("no such step is waiting")
  if position > 0 {
    fail error.conflict("an earlier step isn't finished", code: "out_of_order")
  }

  @steps[0]
}

fn check_qualified(worker: Worker, step: Step) {
  skill = step.action.skill()
  if not worker.skills.has(skill) {
    fail error.forbidden("this step needs the skill {skill}", code: "unqualified")
  }
}

fn check_not_inspection(step: Step) {
  if step.action == :inspect {
    fail error.conflict("send this inspection's findings", code: "needs_findings")
  }
}

// The next step's holder, who has to be this worker.
fn Rework.matching_holder(self, worker_id: Str) -> Holder {
  if @holder is some(holder) and holder.id == worker_id { return holder }
  fail error.conflict("you haven't claimed this step", code: "not_yours")
}

// The next step's holder, who can be anyone if a supervisor is asking.
fn Rework.holder_for(self, by: Requester) -> Holder {
  match by {
    :worker(worker) => @matching_holder(worker.id)
    :supervisor(_) =>
      @holder else fail error.conflict("nobody has claimed this step", code: "unclaimed")
  }
}

// ## Claiming, releasing and blocking

pub fn Rework.claim_step(edit self, number: Int, worker: Worker, now: Moment) {
  claim succeeds
    == (old @holder is none
      and (old @steps).first() is some(next)
      and next.number == number
      and worker.skills.has(next.action.skill()))
  claim if succeeds { @holder?.id == worker.id } else { @holder == old @holder }

  check_qualified(worker, @next_step(number))
  if @holder is not none {
    fail error.conflict("this step has been claimed", code: "claimed")
  }

  @holder = Holder { id: worker.id, name: worker.name, since: now }
}

// Puts a step that wasn't done back in the queue.
pub fn Rework.release_step(edit self, number: Int, by: Requester) {
  _ = @next_step(number)
  _ = @holder_for(by)
  @holder = none
}

// Withdraws every job, because the worker who holds this step has found that it can't be done.
pub fn Rework.block_step(edit self, number: Int, worker_id: Str, now: Moment) -> BlockedStep {
  claim succeeds
    == ((old @holder)?.id == worker_id
      and (old @steps).first() is some(next)
      and next.number == number
      and next.action != :inspect)
  claim if succeeds {
    @jobs.is_empty() and @steps.is_empty() and not @is_under_way()
  }

  step = @next_step(number)
  holder = @matching_holder(worker_id)
  check_not_inspection(step)
  @cancel()
  BlockedStep { step: number, action: step.action, worker: holder.name, at: now }
}

// ## Finishing

// Whether the step with this number and action was next and was claimed, and has now been counted.
spec fn Rework.has_finished(self, number: Int, action: Action, earlier: Rework) -> Bool {
  earlier.holder is not none
    and earlier.steps.first() is some(next)
    and next.number == number
    and next.action == action
    and @has_counted(action, earlier)
}

// Finishes any step but an inspection.
pub fn Rework.finish_repair(edit self, number: Int, by: Requester, now: Moment) -> FinishedStep {
  claim if succeeds { @has_finished(number, result.action, old self) }
  claim if succeeds { @steps == (old @steps)[1..] and @worn_pins == old @worn_pins }
  claim if succeeds and by is :worker(worker) {
    (old @holder)?.id == worker.id and worker.skills.has(result.action.skill())
  }

  step = @next_step(number)
  holder = @holder_for(by)

  // They may have lost the skill since they claimed it.
  if by is :worker(worker) { check_qualified(worker, step) }
  check_not_inspection(step)

  @advance()
  finished_by = if by is :supervisor(name) { some(name) } else { none }
  FinishedStep { action: step.action, worker: holder.name, at: now, found: none, finished_by }
}

spec fn adds_findings(
  inspected: Mismatch,
  reported: [Fault],
  before: [Fault],
  after: [Fault],
) -> Bool {
  (every fault: Fault {
    after.has(fault) == (before.has(fault) or reported.has(fault))
  })
    and if are_workable(before) and every fault in before { fault.is_outside(inspected) } {
      are_workable(after)
    }
}

// Finishes an inspection with the faults that the worker has `reported`, which become new jobs.
pub fn Rework.finish_inspection(
  edit self,
  number: Int,
  worker: Worker,
  reported: List<Fault>,
  now: Moment,
) -> FinishedStep {
  claim if succeeds { @has_finished(number, result.action, old self) }
  claim if succeeds {
    (old @holder)?.id == worker.id and worker.skills.has(result.action.skill())
  }

  // Whatever findings are accepted, the steps mend those as well as the faults that were waiting.
  claim if succeeds and not @is_held() {
    (old @jobs)[(old @steps)[0].job] is :inspection(it) and every waiting: List<Fault> {
      if mends(actions_of((old @steps)[1..]), waiting)
          and every fault in waiting { fault.is_outside(it.mismatch) } {
        mends(actions_of(@steps), waiting + reported)
      }
    }
  }

  // Even if they hold the harness, its jobs have all of those faults, fit for an order to mend.
  claim if succeeds {
    (old @jobs)[(old @steps)[0].job] is :inspection(it)
      and adds_findings(it.mismatch, reported, faults_of(old @jobs), faults_of(@jobs))
  }

  step = @next_step(number)
  holder = @matching_holder(worker.id)
  check_qualified(worker, step)
  :inspection(inspection) = @jobs[step.job]
    else fail error.conflict("this step isn't an inspection", code: "not_an_inspection")

  spec inspected = inspection.mismatch
  repairs = repairs_of(findings.accept(inspection.mismatch, reported))

  @advance()
  @add_findings(repairs)
  proof {
    findings_can_follow(inspected, reported, faults_of(old @jobs), faults_of(repairs))
    if not @is_held() {
      findings_are_mended_too(inspected, reported, repairs, (old @steps)[1..], @steps)
    }
  }

  FinishedStep { action: step.action, worker: holder.name, at: now, found: reported }
}

// Counts the next step as done, and frees the one after it for anyone to claim.
fn Rework.advance(edit self) {
  job = @steps[0].job
  @count_next_step()
  @holder = none
  @is_job_half_done = @steps.first()?.job == job
}
