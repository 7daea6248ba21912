// How a harness is shown to callers.
import json { Json }
import /src/fault { Fault, Inspection }
import /src/harness { DesignChangeRecord, Harness, Status }
import /src/repair { Action }
import /src/rework { BlockedStep, Rework, Step }
import /src/roles { Skill }
import /src/wiring { Pin }

pub data StepView is Json { step: Int, skill: Skill, action: Action }

pub fn of_step(step: Step) -> StepView {
  StepView { step: step.number, skill: step.action.skill(), action: step.action }
}

// A job has a `fault`, an `inspection` or a `connector` to replace. Its `steps` are those still to
// do.
pub data JobView {
  fault: Fault? = none,
  inspection: Inspection? = none,
  connector: Text? = none,
  steps: List<StepView> = [],
}

fn of_jobs(work: Rework) -> List<JobView> {
  var views = work.jobs.map(job => match job {
    :repair(fault) => JobView { fault }
    :inspection(inspection) => JobView { inspection }
    :connector(new) => JobView { connector: new.connector }
  })

  for step in work.steps { views[step.job].steps.push(of_step(step)) }
  views
}

pub data ClaimView { step: Int, by: Text, since: Moment }

pub data HarnessView is Json {
  serial: Text,
  design: Text,
  status: Status,
  since: Moment,
  needs_inspection: Bool,
  jobs: List<JobView>,
  claimed: ClaimView?,
  reinsertions: Map<Pin, Int>,
  replacements: Map<Text, Int>,
  worn_pins: List<Pin>,
  last_blocked: BlockedStep?,
  last_design_change: DesignChangeRecord?,
}

pub fn of_harness(serial: Str, harness: Harness) -> HarnessView {
  work = harness.rework
  HarnessView {
    serial,
    design: harness.design,
    status: harness.status,
    since: harness.since,
    needs_inspection: harness.needs_inspection,
    jobs: of_jobs(work),
    claimed: work.holder.map(holder => ClaimView {
      step: work.steps[0].number,
      by: holder.name,
      since: holder.since,
    }),
    reinsertions: work.reinsertions,
    replacements: work.replacements,
    worn_pins: work.worn_pins,
    last_blocked: harness.last_blocked,
    last_design_change: harness.last_design_change,
  }
}
