// A harness's repair jobs, and the wear that repairs have put on its pins. This file has the data,
// and each part in rework/ does one thing with it.
part rework/planning, rework/wear, rework/orders, rework/steps, proofs/rework

import error
import server/store
import ./assembly { mends }
import ./design { Design }
import ./diagnosis { Diagnosis }
import ./fault { Fault, Inspection, Mismatch, are_workable }
import ./findings
import ./repair { Action, Retermination }
import ./retermination { mended_by }
import ./roles { Skill }
import ./wiring { Pin }

// A harness never uses a `number` twice, so a request about a withdrawn step can't reach a new one.
// `job` is an index in `Rework.jobs`.
pub data Step { number: Int, job: Size, action: Action }

pub spec fn actions_of(steps: [Step]) -> [Action] { steps.map(step => step.action) }

pub data Holder { id: Text, name: Text, since: Moment }

// A harness is on one table at a time, so only the first of its steps can be claimed.
pub type Rework {
  // A copy of the design's, since every method has to keep within it, and findings are planned
  // without looking the design up. The replacement limits aren't copied, since only
  // `order_connectors` and `adopt_limits` need them, and those are given the design.
  pub readonly reinsertion_limit: Size,
  // by finished steps, since each connector was fitted
  pub readonly reinsertions: Map<Pin, Int> = Map(),
  pub readonly jobs: List<Job> = [],       // since the latest full test
  pub readonly steps: List<Step> = [],     // those still to do, in order
  pub readonly holder: Holder? = none,     // who has claimed the first of them
  pub readonly worn_pins: List<Pin> = [],  // those that the jobs would take past the limit
  is_job_half_done: Bool = false,
  steps_issued: Size = 0,
  pub readonly replacements: Map<Text, Int> = Map(),  // of each connector, by finished steps
  has_findings: Bool = false,  // whether the inspection among the jobs has been reported
}
  claim every pub method except [adopt_limits] { @reinsertion_limit == old @reinsertion_limit }
  claim every pub method {
    if (old self).is_within_limit() { @is_within_limit() }
  }
  claim every pub method except [finish_repair, finish_inspection] { @has_counts_of(old self) }
  claim every pub method except [order_connectors] {
    every connector: Text {
      @times_ordered(connector) <= (old self).times_ordered(connector)
    }
  }

pub Rework is store.Row

pub fn Rework.new(reinsertion_limit: Size) -> Rework {
  claim result.reinsertion_limit == reinsertion_limit and result.is_within_limit()
  claim every connector: Text { result.times_ordered(connector) == 0 }

  Rework { reinsertion_limit }
}

// Withdraws the jobs that are left.
pub fn Rework.cancel(edit self) {
  @jobs = []
  @steps = []
  @holder = none
  @is_job_half_done = false
  @worn_pins = []
  @has_findings = false
}

// Whether the jobs have no steps because those would take a pin past the reinsertion limit.
pub fn Rework.is_held(self) -> Bool { not @worn_pins.is_empty() }

pub fn Rework.is_ready(self) -> Bool { not @steps.is_empty() and @holder is none }

// Whether a worker has the harness, or has left it with a wire out of its pin.
pub fn Rework.is_under_way(self) -> Bool { @holder is not none or @is_job_half_done }

pub fn Rework.has_short_waiting(self) -> Bool { @steps.any(step => step.action is :separate(_)) }

pub spec fn Rework.only_inspects(self) -> Bool { are_inspections(@steps) }
