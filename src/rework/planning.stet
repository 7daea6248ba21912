// Turns a diagnosis, or an inspector's findings, into jobs and their steps.
part of rework

pub type Job = repair(Fault) | inspection(Inspection) | connector(Retermination)

fn Job.fault(self) -> Fault? {
  if self is :repair(fault) { fault } else { none }
}

spec fn faults_of(jobs: [Job]) -> [Fault] {
  claim result == jobs.filter_map(job => job.fault())

  last = jobs.last() else return []
  earlier = faults_of(jobs[..jobs.size - 1])
  if last is :repair(fault) { earlier + [fault] } else { earlier }
}

fn Job.actions(self) -> List<Action> {
  claim if self is :repair(fault) and fault.is_well_formed() {
    not result.is_empty() and mends(result, [fault])
  }

  claim if self is :inspection(_) { result == [:inspect] and mends(result, []) }

  match self {
    :repair(fault) => repair.actions_for(fault)
    :inspection(_) => [:inspect]
    :connector(new) => [:reterminate(new)]
  }
}

fn repairs_of(faults: [Fault]) -> List<Job> {
  claim result.size == faults.size and faults_of(result) == faults

  jobs = faults.map(fault => Job.repair(fault))
  prove every count in 0..=jobs.size { faults_of(jobs[..count]) == faults[..count] }
  jobs
}

spec fn are_inspections(steps: [Step]) -> Bool {
  every step in steps { step.action == :inspect }
}

spec fn inspects_at(steps: [Step], index: Int, job: Int) -> Bool {
  steps.get(index) is some(step) and step.action == :inspect and step.job == job
}

pub spec fn Rework.has_jobs_for(self, diagnosed: Diagnosis) -> Bool {
  faults_of(@jobs) == diagnosed.faults
    and if diagnosed.inspection is some(inspection) { @jobs.first() == Job.inspection(inspection) }
}

// Replaces the jobs with those for a new test. An inspection comes first, since it may show that
// the harness can't be repaired.
pub fn Rework.start(edit self, diagnosed: Diagnosis) {
  claim @has_jobs_for(diagnosed) and @holder is none
  claim if diagnosed.faults.is_empty() { @jobs.size <= 1 and @only_inspects() }
  claim if diagnosed.faults.is_empty() and (old self).is_within_limit() { not @is_held() }

  // Unless the harness is held, its steps mend the faults, and any job gives it a step.
  claim if are_workable(diagnosed.faults) and not @is_held() {
    mends(actions_of(@steps), diagnosed.faults) and @steps.is_empty() == diagnosed.is_empty()
  }

  // An inspection is the first step, and leaves all of the repairs waiting.
  claim if are_workable(diagnosed.faults) and not @is_held() and diagnosed.inspection is not none {
    inspects_at(@steps, 0, job: 0) and mends(actions_of(@steps[1..]), diagnosed.faults)
  } by {
    assembly.looking_can_be_skipped(actions_of(@steps[1..]), diagnosed.faults)
  }

  var jobs = repairs_of(diagnosed.faults)
  if diagnosed.inspection is some(inspection) {
    proof inspection_has_no_faults(inspection, jobs)
    jobs.insert(0, :inspection(inspection))
  }

  @cancel()
  @add_jobs(jobs)
}

// Lists the repairs that an inspector's findings call for.
fn Rework.add_findings(edit self, repairs: [Job]) {
  proved require every job in repairs { job is :repair(_) }
  claim faults_of(@jobs) == faults_of(old @jobs) + faults_of(repairs)
  claim if (old self).is_within_limit() { @is_within_limit() }
  claim every connector: Text {
    @times_ordered(connector) <= (old self).times_ordered(connector)
  }

  claim if are_workable(faults_of(repairs)) and not @is_held() {
    adds_steps_for(repairs, old @steps, @steps)
  }

  @has_findings = true
  if repairs.is_empty() { return }
  @add_jobs(repairs)
  if @is_held() and @jobs.any(job => job is :connector(_)) { @withdraw_order() }
}

// Lists these jobs with their steps, and holds the harness if those would wear it out.
fn Rework.add_jobs(edit self, jobs: [Job]) {
  proved require every job in jobs { job is not :connector(_) }
  claim @jobs == old @jobs + jobs
  claim if (old self).is_within_limit() { @is_within_limit() }
  claim if @is_held() { @steps.is_empty() } else { adds_no_connector(old @steps, @steps) }

  claim if are_workable(faults_of(jobs)) and not @is_held() {
    adds_steps_for(jobs, old @steps, @steps)
  }

  claim if jobs.first() is some(:inspection(_)) and not @is_held() {
    inspects_at(@steps, (old @steps).size, job: (old @jobs).size)
  }

  spec has_no_repair = are_inspections(old @steps) and every job in jobs { job is :inspection(_) }
  claim if has_no_repair { are_inspections(@steps) }

  proof assembly.looking_changes_nothing()
  for done, job in jobs {
    invariant @jobs == old @jobs + jobs[..done] and adds_no_connector(old @steps, @steps)
    invariant if has_no_repair { are_inspections(@steps) }
    invariant if done == 0 {
      @steps == old @steps
    } else if jobs[0] is :inspection(_) {
      inspects_at(@steps, (old @steps).size, job: (old @jobs).size)
    }

    invariant if are_workable(faults_of(jobs)) { adds_steps_for(jobs[..done], old @steps, @steps) }

    spec earlier = @steps
    actions = job.actions()
    @add_job(job, actions)
    prove if are_workable(faults_of(jobs)) {
      adds_steps_for(jobs[..done + 1], old @steps, @steps)
    } by {
      first_jobs_are_workable(jobs, done + 1)
      one_more_job(jobs[..done + 1], old @steps, earlier, @steps, actions)
    }
  }

  @hold_if_worn()
}

// Lists a job, with a step for each of these actions.
fn Rework.add_job(edit self, job: Job, actions: [Action]) {
  claim @jobs == old @jobs + [job]
  claim (old @steps).is_prefix_of(@steps) and actions_of(@steps[(old @steps).size..]) == actions
  claim every index in (old @steps).size..@steps.size { @steps[index].job == (old @jobs).size }

  for issued, action in actions {
    invariant every index in (old @steps).size..@steps.size { @steps[index].job == @jobs.size }
    invariant (old @steps).is_prefix_of(@steps)
      and actions_of(@steps[(old @steps).size..]) == actions[..issued]

    @steps_issued += 1
    @steps.push(Step { number: @steps_issued, job: @jobs.size, action })
  }

  @jobs.push(job)
}
