// A harness's repair jobs, and the wear that repairs have put on its pins.
import server/store
import ./diagnosis { Diagnosis }
import ./fault { Fault, Inspection }
import ./repair { Action }
import ./wiring { Pin }

pub type Job = repair(Fault) | inspection(Inspection)

fn Job.actions(self) -> List<Action> {
  match self {
    :repair(fault) => repair.actions_for(fault)
    :inspection(_) => [:inspect]
  }
}

// A harness never uses a `number` twice, so a request about a withdrawn step can't reach a new one.
// `job` is an index in `Rework.jobs`.
pub data Step { number: Int, job: Size, action: Action }

pub type Rework {
  pub readonly reinsertion_limit: Size,
  pub readonly reinsertions: Map<Pin, Int> = Map(),  // by finished steps, over the harness's life
  pub readonly jobs: List<Job> = [],  // since the latest full test
  pub readonly steps: List<Step> = [],  // those still to do, in order
  pub readonly worn_pins: List<Pin> = [],  // those that the jobs would take past the limit
  steps_issued: Size = 0,
}

pub Rework is store.Row

pub fn Rework.new(reinsertion_limit: Size) -> Rework { Rework { reinsertion_limit } }

// Withdraws the jobs that are left.
pub fn Rework.cancel(edit self) {
  @jobs = []
  @steps = []
  @worn_pins = []
}

// Replaces the jobs with those for a new test. An inspection comes first, since it may show that
// the harness can't be repaired.
pub fn Rework.start(edit self, found: Diagnosis) {
  var jobs = found.faults.map(fault => Job.repair(fault))
  if found.inspection is some(inspection) { jobs.insert(0, :inspection(inspection)) }
  @cancel()
  @add_jobs(jobs)
}

// If one pin would go past the limit then the harness can't pass, so it's left with no steps at
// all.
fn Rework.add_jobs(edit self, jobs: [Job]) {
  var steps = copy @steps
  for job in jobs {
    for action in job.actions() {
      @steps_issued += 1
      steps.push(Step { number: @steps_issued, job: @jobs.size, action })
    }

    @jobs.push(job)
  }

  @worn_pins = pins_past_limit(copy @reinsertions, steps, @reinsertion_limit)
  @steps = if @worn_pins.is_empty() { steps } else { [] }
}

fn pins_past_limit(take reinsertions: Map<Pin, Int>, steps: [Step], limit: Size) -> List<Pin> {
  for step in steps { count_reinsertions(edit reinsertions, step.action) }
  reinsertions.filter_map((pin, count) => if count > limit { pin } else { none })
}

fn count_reinsertions(edit reinsertions: Map<Pin, Int>, action: Action) {
  for pin in action.reinserted() { reinsertions.increment(pin) }
}
