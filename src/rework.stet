// A harness's repair jobs, and the wear that repairs have put on its pins.
part proofs/rework

import error
import server/store
import ./assembly { mends }
import ./design { Design }
import ./diagnosis { Diagnosis }
import ./fault { Fault, Inspection, Mismatch, are_workable }
import ./findings
import ./repair { Action, Retermination }
import ./retermination { mended_by }
import ./roles { Skill }
import ./wiring { Pin }

pub type Job = repair(Fault) | inspection(Inspection) | connector(Retermination)

fn Job.fault(self) -> Fault? {
  if self is :repair(fault) { fault } else { none }
}

spec fn faults_of(jobs: [Job]) -> [Fault] {
  claim result == jobs.filter_map(job => job.fault())

  last = jobs.last() else return []
  earlier = faults_of(jobs[..jobs.size - 1])
  if last is :repair(fault) { earlier + [fault] } else { earlier }
}

fn Job.actions(self) -> List<Action> {
  claim if self is :repair(fault) and fault.is_well_formed() {
    not result.is_empty() and mends(result, [fault])
  }

  claim if self is :inspection(_) { result == [:inspect] and mends(result, []) }

  match self {
    :repair(fault) => repair.actions_for(fault)
    :inspection(_) => [:inspect]
    :connector(new) => [:reterminate(new)]
  }
}

fn repairs_of(faults: [Fault]) -> List<Job> {
  claim result.size == faults.size and faults_of(result) == faults

  jobs = faults.map(fault => Job.repair(fault))
  prove every count in 0..=jobs.size { faults_of(jobs[..count]) == faults[..count] }
  jobs
}

// A harness never uses a `number` twice, so a request about a withdrawn step can't reach a new one.
// `job` is an index in `Rework.jobs`.
pub data Step { number: Int, job: Size, action: Action }

pub spec fn actions_of(steps: [Step]) -> [Action] { steps.map(step => step.action) }

spec fn are_inspections(steps: [Step]) -> Bool {
  every step in steps { step.action == :inspect }
}

spec fn inspects_at(steps: [Step], index: Int, job: Int) -> Bool {
  steps.get(index) is some(step) and step.action == :inspect and step.job == job
}

pub data Worker { id: Text, name: Text, skills: List<Skill> }
pub data Holder { id: Text, name: Text, since: Moment }

// A supervisor finishes a step on behalf of its holder, who may have left since they did it.
pub type Finisher = worker(Worker) | supervisor(name: Text)

// A supervisor can release anyone's step, as when its worker has gone home.
pub type Releaser = worker(id: Text) | supervisor

// The record of a step that was done.
pub data FinishedStep {
  action: Action,
  worker: Text,  // who held it
  at: Moment,
  found: List<Fault>?,        // an inspection's findings
  finished_by: Text? = none,  // a supervisor who finished it for the worker
}

// The record of a step that couldn't be done.
pub data BlockedStep { step: Int, action: Action, worker: Text, at: Moment }

// A harness is on one table at a time, so only the first of its steps can be claimed.
pub type Rework {
  // A copy of the design's, since every method has to keep within it, and findings are planned
  // without looking the design up. The replacement limits aren't copied, since only
  // `order_connectors` and `adopt_limits` need them, and those are given the design.
  pub readonly reinsertion_limit: Size,
  // by finished steps, since each connector was fitted
  pub readonly reinsertions: Map<Pin, Int> = Map(),
  pub readonly jobs: List<Job> = [],       // since the latest full test
  pub readonly steps: List<Step> = [],     // those still to do, in order
  pub readonly holder: Holder? = none,     // who has claimed the first of them
  pub readonly worn_pins: List<Pin> = [],  // those that the jobs would take past the limit
  is_job_half_done: Bool = false,
  steps_issued: Size = 0,
  pub readonly replacements: Map<Text, Int> = Map(),  // of each connector, by finished steps
  has_findings: Bool = false,  // whether the inspection among the jobs has been reported
}
  claim every pub method except [adopt_limits] { @reinsertion_limit == old @reinsertion_limit }
  claim every pub method {
    if (old self).is_within_limit() { @is_within_limit() }
  }
  claim every pub method except [finish_repair, finish_inspection] { @has_counts_of(old self) }
  claim every pub method except [order_connectors] {
    every connector: Text {
      @times_ordered(connector) <= (old self).times_ordered(connector)
    }
  }

pub Rework is store.Row

pub spec fn count_of(reinsertions: Map<Pin, Int>, pin: Pin) -> Int { reinsertions.get(pin) else 0 }

spec fn replacements_in(steps: [Step], connector: Text) -> Int {
  steps.count(step => step.action.replaces(connector))
}

// Whether no repair comes before a new connector.
spec fn have_connectors_first(steps: [Step]) -> Bool {
  every later, step in steps {
    if step.action is :reterminate(_) {
      every earlier in 0..later { steps[earlier].action is :inspect | :reterminate(_) }
    }
  }
}

// Whether no pin would be past the limit once all of these steps were done.
spec fn fit_limit(reinsertions: Map<Pin, Int>, steps: [Step], limit: Int) -> Bool {
  every pin: Pin {
    (if replacements_in(steps, pin.connector) > 0 { 0 } else { count_of(reinsertions, pin) })
        + steps.sum(step => step.action.reinsertions_of(pin))
      <= limit
  }
}

pub spec fn Rework.is_within_limit(self) -> Bool {
  (every pin: Pin { count_of(@reinsertions, pin) <= @reinsertion_limit })
    and have_connectors_first(@steps)
    and fit_limit(@reinsertions, @steps, @reinsertion_limit)
}

pub spec fn Rework.times_replaced(self, connector: Text) -> Int {
  @replacements.get(connector) else 0
}

// The replacements that are finished or waiting.
pub spec fn Rework.times_ordered(self, connector: Text) -> Int {
  @times_replaced(connector) + replacements_in(@steps, connector)
}

pub spec fn Rework.has_counts_of(self, earlier: Rework) -> Bool {
  identical(@reinsertions, earlier.reinsertions) and identical(@replacements, earlier.replacements)
}

// Whether the counts differ from the earlier ones by just this action.
pub spec fn Rework.has_counted(self, action: Action, earlier: Rework) -> Bool {
  (every pin: Pin {
    count_of(@reinsertions, pin) == action.count_after(pin, count_of(earlier.reinsertions, pin))
  })
    and every connector: Text {
      @times_replaced(connector)
        == earlier.times_replaced(connector) + (if action.replaces(connector) { 1 } else { 0 })
    }
}

pub fn Rework.new(reinsertion_limit: Size) -> Rework {
  claim result.reinsertion_limit == reinsertion_limit and result.is_within_limit()
  claim every connector: Text { result.times_ordered(connector) == 0 }

  Rework { reinsertion_limit }
}

// Withdraws the jobs that are left.
pub fn Rework.cancel(edit self) {
  @jobs = []
  @steps = []
  @holder = none
  @is_job_half_done = false
  @worn_pins = []
  @has_findings = false
}

// Whether the steps that are finished have done no more than this design allows.
pub spec fn Rework.counts_fit(self, intended: Design) -> Bool {
  (every pin: Pin { count_of(@reinsertions, pin) <= intended.reinsertion_limit })
    and every connector: Text {
      @times_replaced(connector) <= intended.replacement_limit(connector)
    }
}

// Takes on another design's limits, and withdraws the jobs unless they're all finished.
pub fn Rework.adopt_limits(edit self, intended: Design) {
  claim succeeds == (old self).counts_fit(intended)
  claim if fails { identical(self, old self) }
  claim if succeeds {
    @reinsertion_limit == intended.reinsertion_limit and @steps.is_empty() and not @is_held()
  }

  if @reinsertions.any((_, count) => count > intended.reinsertion_limit)
      or @replacements.any((name, count) => count > intended.replacement_limit(name)) {
    fail error.conflict(
      "this harness has had more reinsertions or replacements than that design allows",
      code: "over_limit",
    )
  }

  if not @steps.is_empty() or @is_held() { @cancel() }
  @reinsertion_limit = intended.reinsertion_limit
}

pub spec fn Rework.has_jobs_for(self, diagnosed: Diagnosis) -> Bool {
  faults_of(@jobs) == diagnosed.faults
    and if diagnosed.inspection is some(inspection) { @jobs.first() == Job.inspection(inspection) }
}

// Replaces the jobs with those for a new test. An inspection comes first, since it may show that
// the harness can't be repaired.
pub fn Rework.start(edit self, diagnosed: Diagnosis) {
  claim @has_jobs_for(diagnosed) and @holder is none
  claim if diagnosed.faults.is_empty() { @jobs.size <= 1 and @only_inspects() }
  claim if diagnosed.faults.is_empty() and (old self).is_within_limit() { not @is_held() }

  // Unless the harness is held, its steps mend the faults, and any job gives it a step.
  claim if are_workable(diagnosed.faults) and not @is_held() {
    mends(actions_of(@steps), diagnosed.faults) and @steps.is_empty() == diagnosed.is_empty()
  }

  // An inspection is the first step, and leaves all of the repairs waiting.
  claim if are_workable(diagnosed.faults) and not @is_held() and diagnosed.inspection is not none {
    inspects_at(@steps, 0, job: 0) and mends(actions_of(@steps[1..]), diagnosed.faults)
  } by {
    assembly.looking_can_be_skipped(actions_of(@steps[1..]), diagnosed.faults)
  }

  var jobs = repairs_of(diagnosed.faults)
  if diagnosed.inspection is some(inspection) {
    proof inspection_has_no_faults(inspection, jobs)
    jobs.insert(0, :inspection(inspection))
  }

  @cancel()
  @add_jobs(jobs)
}

// Lists these jobs, with their steps. If a pin would then go past the limit, the harness is held
// instead: it keeps its jobs, for an order to plan again, but has no steps at all.
fn Rework.add_jobs(edit self, jobs: [Job]) {
  proved require every job in jobs { job is not :connector(_) }
  claim @jobs == old @jobs + jobs
  claim if (old self).is_within_limit() { @is_within_limit() }
  claim if @is_held() { @steps.is_empty() } else { adds_no_connector(old @steps, @steps) }

  claim if are_workable(faults_of(jobs)) and not @is_held() {
    adds_steps_for(jobs, old @steps, @steps)
  }

  claim if jobs.first() is some(:inspection(_)) and not @is_held() {
    inspects_at(@steps, (old @steps).size, job: (old @jobs).size)
  }

  spec has_no_repair = are_inspections(old @steps) and every job in jobs { job is :inspection(_) }
  claim if has_no_repair { are_inspections(@steps) }

  proof assembly.looking_changes_nothing()
  for done, job in jobs {
    invariant @jobs == old @jobs + jobs[..done] and adds_no_connector(old @steps, @steps)
    invariant if has_no_repair { are_inspections(@steps) }
    invariant if done == 0 {
      @steps == old @steps
    } else if jobs[0] is :inspection(_) {
      inspects_at(@steps, (old @steps).size, job: (old @jobs).size)
    }

    invariant if are_workable(faults_of(jobs)) { adds_steps_for(jobs[..done], old @steps, @steps) }

    spec earlier = @steps
    actions = job.actions()
    @add_job(job, actions)
    prove if are_workable(faults_of(jobs)) {
      adds_steps_for(jobs[..done + 1], old @steps, @steps)
    } by {
      first_jobs_are_workable(jobs, done + 1)
      one_more_job(jobs[..done + 1], old @steps, earlier, @steps, actions)
    }
  }

  @worn_pins = pins_past_limit(@reinsertions, @steps, @reinsertion_limit)
  if @is_held() { @steps = [] }
}

// Lists a job, with a step for each of these actions.
fn Rework.add_job(edit self, job: Job, actions: [Action]) {
  claim @jobs == old @jobs + [job]
  claim (old @steps).is_prefix_of(@steps) and actions_of(@steps[(old @steps).size..]) == actions
  claim every index in (old @steps).size..@steps.size { @steps[index].job == (old @jobs).size }

  for issued, action in actions {
    invariant every index in (old @steps).size..@steps.size { @steps[index].job == @jobs.size }
    invariant (old @steps).is_prefix_of(@steps)
      and actions_of(@steps[(old @steps).size..]) == actions[..issued]

    @steps_issued += 1
    @steps.push(Step { number: @steps_issued, job: @jobs.size, action })
  }

  @jobs.push(job)
}

// Whether just the connectors that were worn are ordered, once each, and the design allows it.
pub spec fn Rework.has_order_for(self, held: Rework, intended: Design) -> Bool {
  not @is_held() and every connector: Text {
    if any pin in held.worn_pins { pin.connector == connector } {
      replacements_in(@steps, connector) == 1
        and @times_replaced(connector) < intended.replacement_limit(connector)
    } else {
      replacements_in(@steps, connector) == 0
    }
  }
}

// Plans a held harness's jobs again, with a new connector for each that has a worn pin.
pub fn Rework.order_connectors(edit self, intended: Design) {
  claim if fails { identical(self, old self) }
  claim if succeeds { @has_order_for(old self, intended) }

  // The steps mend all of the faults. An unreported inspection is first, and leaves them waiting.
  spec waiting = faults_of(old @jobs)
  claim if succeeds { faults_of(@jobs) == waiting }
  claim if succeeds and are_workable(waiting) { mends(actions_of(@steps), waiting) }
  claim if succeeds
      and are_workable(waiting)
      and (old @jobs).first() is some(:inspection(_))
      and not old @has_findings {
    @jobs.first() == (old @jobs).first()
      and inspects_at(@steps, 0, job: 0)
      and mends(actions_of(@steps[1..]), waiting)
  } by {
    prove actions_of(@steps) == [Action.inspect] + actions_of(@steps[1..])
    assembly.looking_can_be_skipped(actions_of(@steps[1..]), waiting)
  }

  worn = Set.of(@worn_pins.map(pin => pin.connector))
  if worn.any(name => (@replacements.get(name) else 0) >= intended.replacement_limit(name)) {
    fail error.conflict(
      "the design allows no more replacements of a worn connector",
      code: "no_replacement_left",
    )
  }

  var ordered = Rework { ..self, jobs: [], steps: [], worn_pins: [] }
  if @jobs.first() is some(:inspection(_)) {
    ordered.add_job(@jobs[0], if @has_findings { [] } else { [:inspect] })
  }

  faults = @jobs.filter_map(job => job.fault())
  proof assembly.looking_changes_nothing()
  prove faults == waiting and mends(actions_of(ordered.steps), [])
  ordered.add_order(worn, faults)
  if not pins_past_limit(@reinsertions, ordered.steps, @reinsertion_limit).is_empty() {
    fail error.conflict("the repairs would wear out new connectors too", code: "still_worn")
  }

  self = ordered
}

// Lists a job for each of these connectors, and then one for each fault.
fn Rework.add_order(edit self, worn: Set<Text>, faults: [Fault]) {
  proved require are_inspections(@steps) and mends(actions_of(@steps), [])
  claim (old @jobs).is_prefix_of(@jobs) and (old @steps).is_prefix_of(@steps)
  claim faults_of(@jobs) == faults_of(old @jobs) + faults
  claim have_connectors_first(@steps)
  claim every name: Text {
    replacements_in(@steps, name) == (if worn.has(name) { 1 } else { 0 })
  }

  claim if are_workable(faults) { mends(actions_of(@steps), faults) }

  connectors = worn.keys().sorted()
  prove connectors.all_distinct(name => name)
  prove every name: Text { connectors.has(name) == worn.has(name) }
  proof distinct_are_counted_once(connectors)
  for done, new in retermination.plan(connectors, faults) {
    invariant (old @jobs).is_prefix_of(@jobs) and (old @steps).is_prefix_of(@steps)
    invariant faults_of(@jobs) == faults_of(old @jobs)
    invariant every step in @steps { step.action is :inspect | :reterminate(_) }
    invariant every name: Text {
      replacements_in(@steps, name) == connectors[..done].count_of(name)
    }

    invariant if are_workable(faults) {
      mends(actions_of(@steps), mended_by(faults, connectors[..done], 0))
    }

    spec earlier = actions_of(@steps)
    @add_job(:connector(new), [:reterminate(new)])
    prove actions_of(@steps) == earlier + [Action.reterminate(new)]
    prove connectors[..done + 1] == connectors[..done] + [new.connector]
    proof {
      if are_workable(faults) {
        retermination.one_more_connector(earlier, faults, connectors[..done], new)
      }
    }
  }

  spec first_steps = @steps
  for done, fault in faults {
    invariant (old @jobs).is_prefix_of(@jobs) and adds_no_connector(first_steps, @steps)
    invariant faults_of(@jobs) == faults_of(old @jobs) + faults[..done]
    invariant if are_workable(faults) {
      mends(actions_of(@steps), mended_by(faults, connectors, done))
    }

    spec earlier = actions_of(@steps)
    left = retermination.actions_left(fault, worn)
    @add_job(:repair(fault), left)
    prove actions_of(@steps) == earlier + left
    proof {
      if are_workable(faults) {
        retermination.one_more_fault(earlier, faults, connectors, done, left)
      }
    }
  }

  proof connectors_are_unchanged(first_steps, @steps)
  proof {
    if are_workable(faults) {
      assembly.order_is_ignored(
        actions_of(@steps),
        mended_by(faults, connectors, faults.size),
        faults,
      )
    }
  }
}

// Holds the harness as if there had been no order. Findings come before any repair, so all of its
// faults are still waiting.
fn Rework.withdraw_order(edit self) {
  claim faults_of(@jobs) == faults_of(old @jobs) and @steps.is_empty() and @is_held()

  proof connectors_have_no_faults(@jobs)
  jobs = @jobs.filter(job => job is not :connector(_))
  @jobs = []
  @add_jobs(jobs)
  if not @is_held() { panic("an order's pins are still worn without it") }
}

// Whether the jobs have no steps because those would take a pin past the reinsertion limit.
pub fn Rework.is_held(self) -> Bool { not @worn_pins.is_empty() }

pub fn Rework.is_ready(self) -> Bool { not @steps.is_empty() and @holder is none }

pub spec fn Rework.only_inspects(self) -> Bool { are_inspections(@steps) }

// Whether a worker has the harness, or has left it with a wire out of its pin.
pub fn Rework.is_under_way(self) -> Bool { @holder is not none or @is_job_half_done }

pub fn Rework.has_short_waiting(self) -> Bool { @steps.any(step => step.action is :separate(_)) }

// Fails unless this is the number of the next step.
fn Rework.next_step(self, number: Int) -> Step {
  position = @steps.find_where(step => step.number == number)
    else fail error.not_found("no such step is waiting")
  if position > 0 {
    fail error.conflict("an earlier step isn't finished", code: "out_of_order")
  }

  @steps[0]
}

fn check_qualified(worker: Worker, step: Step) {
  skill = step.action.skill()
  if not worker.skills.has(skill) {
    fail error.forbidden("this step needs the skill {skill}", code: "unqualified")
  }
}

fn check_not_inspection(step: Step) {
  if step.action == :inspect {
    fail error.conflict("send this inspection's findings", code: "needs_findings")
  }
}

// The next step's holder, who has to be this worker.
fn Rework.matching_holder(self, worker_id: Str) -> Holder {
  if @holder is some(holder) and holder.id == worker_id { return holder }
  fail error.conflict("you haven't claimed this step", code: "not_yours")
}

// The next step's holder, whoever that is.
fn Rework.any_holder(self) -> Holder {
  @holder else fail error.conflict("nobody has claimed this step", code: "unclaimed")
}

pub fn Rework.claim_step(edit self, number: Int, worker: Worker, now: Moment) {
  claim succeeds
    == (old @holder is none
      and (old @steps).first() is some(next)
      and next.number == number
      and worker.skills.has(next.action.skill()))
  claim if succeeds { @holder?.id == worker.id } else { @holder == old @holder }

  check_qualified(worker, @next_step(number))
  if @holder is not none {
    fail error.conflict("this step has been claimed", code: "claimed")
  }

  @holder = Holder { id: worker.id, name: worker.name, since: now }
}

// Puts a step that wasn't done back in the queue.
pub fn Rework.release_step(edit self, number: Int, by: Releaser) {
  _ = @next_step(number)
  _ = if by is :worker(id) { @matching_holder(id) } else { @any_holder() }
  @holder = none
}

// Withdraws every job, because the worker who holds this step has found that it can't be done.
pub fn Rework.block_step(edit self, number: Int, worker_id: Str, now: Moment) -> BlockedStep {
  claim succeeds
    == ((old @holder)?.id == worker_id
      and (old @steps).first() is some(next)
      and next.number == number
      and next.action != :inspect)
  claim if succeeds {
    @jobs.is_empty() and @steps.is_empty() and not @is_under_way()
  }

  step = @next_step(number)
  holder = @matching_holder(worker_id)
  check_not_inspection(step)
  @cancel()
  BlockedStep { step: number, action: step.action, worker: holder.name, at: now }
}

spec fn adds_findings(
  inspected: Mismatch,
  reported: [Fault],
  before: [Fault],
  after: [Fault],
) -> Bool {
  (every fault: Fault {
    after.has(fault) == (before.has(fault) or reported.has(fault))
  })
    and if are_workable(before) and every fault in before { fault.is_outside(inspected) } {
      are_workable(after)
    }
}

// Whether the step with this number and action was next and was claimed, and has now been counted.
spec fn Rework.has_finished(self, number: Int, action: Action, earlier: Rework) -> Bool {
  earlier.holder is not none
    and earlier.steps.first() is some(next)
    and next.number == number
    and next.action == action
    and @has_counted(action, earlier)
}

// Finishes any step but an inspection.
pub fn Rework.finish_repair(edit self, number: Int, by: Finisher, now: Moment) -> FinishedStep {
  claim if succeeds { @has_finished(number, result.action, old self) }
  claim if succeeds { @steps == (old @steps)[1..] and @worn_pins == old @worn_pins }
  claim if succeeds and by is :worker(worker) {
    (old @holder)?.id == worker.id and worker.skills.has(result.action.skill())
  }

  step = @next_step(number)
  holder = if by is :worker(worker) { @matching_holder(worker.id) } else { @any_holder() }

  // They may have lost the skill since they claimed it.
  if by is :worker(worker) { check_qualified(worker, step) }
  check_not_inspection(step)

  @advance()
  finished_by = if by is :supervisor(name) { some(name) } else { none }
  FinishedStep { action: step.action, worker: holder.name, at: now, found: none, finished_by }
}

// Finishes an inspection with the faults that the worker has `reported`, which become new jobs.
pub fn Rework.finish_inspection(
  edit self,
  number: Int,
  worker: Worker,
  reported: List<Fault>,
  now: Moment,
) -> FinishedStep {
  claim if succeeds { @has_finished(number, result.action, old self) }
  claim if succeeds {
    (old @holder)?.id == worker.id and worker.skills.has(result.action.skill())
  }

  // Whatever findings are accepted, the steps mend those as well as the faults that were waiting.
  claim if succeeds and not @is_held() {
    (old @jobs)[(old @steps)[0].job] is :inspection(it) and every waiting: List<Fault> {
      if mends(actions_of((old @steps)[1..]), waiting)
          and every fault in waiting { fault.is_outside(it.mismatch) } {
        mends(actions_of(@steps), waiting + reported)
      }
    }
  }

  // Even if they hold the harness, its jobs have all of those faults, fit for an order to mend.
  claim if succeeds {
    (old @jobs)[(old @steps)[0].job] is :inspection(it)
      and adds_findings(it.mismatch, reported, faults_of(old @jobs), faults_of(@jobs))
  }

  step = @next_step(number)
  holder = @matching_holder(worker.id)
  check_qualified(worker, step)
  :inspection(inspection) = @jobs[step.job]
    else fail error.conflict("this step isn't an inspection", code: "not_an_inspection")

  spec inspected = inspection.mismatch
  repairs = repairs_of(findings.accept(inspection.mismatch, reported))

  @advance()
  prove @steps == (old @steps)[1..]
  proof assembly.looking_changes_nothing()
  @add_findings(repairs)
  prove faults_of(@jobs) == faults_of(old @jobs) + faults_of(repairs)
  proof {
    findings_can_follow(inspected, reported, faults_of(old @jobs), faults_of(repairs))
    if not @is_held() {
      findings_are_mended_too(inspected, reported, repairs, (old @steps)[1..], @steps)
    }
  }

  FinishedStep { action: step.action, worker: holder.name, at: now, found: reported }
}

// Lists the repairs that an inspector's findings call for.
fn Rework.add_findings(edit self, repairs: [Job]) {
  proved require every job in repairs { job is :repair(_) }

  @has_findings = true
  if repairs.is_empty() { return }
  @add_jobs(repairs)
  if @is_held() and @jobs.any(job => job is :connector(_)) { @withdraw_order() }
}

// Counts the next step as done, and frees the one after it for anyone to claim.
fn Rework.advance(edit self) {
  job = @steps[0].job
  @count_next_step()
  @holder = none
  @is_job_half_done = @steps.first()?.job == job
}

// Takes the first step out of those that are waiting, and counts what it did.
fn Rework.count_next_step(edit self) {
  require not @steps.is_empty()
  claim @steps == (old @steps)[1..] and @has_counted((old @steps)[0].action, old self)
  claim if (old self).is_within_limit() { @is_within_limit() }

  action = @steps.remove(0).action
  count_reinsertions(edit @reinsertions, action)
  if action is :reterminate(new) {
    @reinsertions.retain((pin, _) => pin.connector != new.connector)
    @replacements.get_or_insert(new.connector, 0) += 1
  }
}

// New connectors come before any reinsertion, so their pins count from zero.
fn pins_past_limit(reinsertions: Map<Pin, Int>, steps: [Step], limit: Size) -> List<Pin> {
  claim result.is_empty() == fit_limit(reinsertions, steps, limit)

  replaced = Set.of(steps.filter_map(step => step.action.new_connector()))
  var counts = reinsertions.filter((pin, _) => not replaced.has(pin.connector))
  prove every name: Text { replaced.has(name) == (replacements_in(steps, name) > 0) }
  for done, step in steps {
    invariant every pin: Pin {
      count_of(counts, pin)
        == (if replaced.has(pin.connector) { 0 } else { count_of(reinsertions, pin) })
          + steps[..done].sum(each => each.action.reinsertions_of(pin))
    }

    count_reinsertions(edit counts, step.action)
  }

  counts.filter_map((pin, count) => if count > limit { pin } else { none })
}

fn count_reinsertions(edit reinsertions: Map<Pin, Int>, action: Action) {
  claim every pin: Pin {
    count_of(reinsertions, pin) == count_of(old reinsertions, pin) + action.reinsertions_of(pin)
  }

  pins = action.reinserted()
  for done, reinserted in pins {
    invariant every pin: Pin {
      count_of(reinsertions, pin)
        == count_of(old reinsertions, pin) + pins[..done].count(each => each == pin)
    }

    reinsertions.get_or_insert(reinserted, 0) += 1
  }
}
