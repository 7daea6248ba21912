// A supervisor's order, which saves a held harness by replacing its worn connectors.
part of rework

// Whether just the connectors that were worn are ordered, once each, and the design allows it.
pub spec fn Rework.has_order_for(self, held: Rework, intended: Design) -> Bool {
  not @is_held() and every connector: Text {
    if any pin in held.worn_pins { pin.connector == connector } {
      replacements_in(@steps, connector) == 1
        and @times_replaced(connector) < intended.replacement_limit(connector)
    } else {
      replacements_in(@steps, connector) == 0
    }
  }
}

// Plans a held harness's jobs again, with a new connector for each that has a worn pin.
pub fn Rework.order_connectors(edit self, intended: Design) {
  claim if fails { identical(self, old self) }
  claim if succeeds { @has_order_for(old self, intended) }

  // The steps mend all of the faults. An unreported inspection is first, and leaves them waiting.
  spec waiting = faults_of(old @jobs)
  claim if succeeds { faults_of(@jobs) == waiting }
  claim if succeeds and are_workable(waiting) { mends(actions_of(@steps), waiting) }
  claim if succeeds
      and are_workable(waiting)
      and (old @jobs).first() is some(:inspection(_))
      and not old @has_findings {
    @jobs.first() == (old @jobs).first()
      and inspects_at(@steps, 0, job: 0)
      and mends(actions_of(@steps[1..]), waiting)
  } by {
    prove actions_of(@steps) == [Action.inspect] + actions_of(@steps[1..])
    assembly.looking_can_be_skipped(actions_of(@steps[1..]), waiting)
  }

  worn = Set.of(@worn_pins.map(pin => pin.connector))
  if worn.any(name => not @has_replacement_left(name, intended)) {
    fail error.conflict(
      "the design allows no more replacements of a worn connector",
      code: "no_replacement_left",
    )
  }

  var ordered = Rework { ..self, jobs: [], steps: [], worn_pins: [] }
  if @jobs.first() is some(:inspection(_)) {
    ordered.add_job(@jobs[0], if @has_findings { [] } else { [:inspect] })
  }

  faults = @jobs.filter_map(job => job.fault())
  proof assembly.looking_changes_nothing()
  prove faults == waiting and mends(actions_of(ordered.steps), [])
  ordered.add_order(worn, faults)
  if not pins_past_limit(@reinsertions, ordered.steps, @reinsertion_limit).is_empty() {
    fail error.conflict("the repairs would wear out new connectors too", code: "still_worn")
  }

  self = ordered
}

// Lists a job for each of these connectors, and then one for each fault.
fn Rework.add_order(edit self, worn: Set<Text>, faults: [Fault]) {
  proved require are_inspections(@steps) and mends(actions_of(@steps), [])
  claim (old @jobs).is_prefix_of(@jobs) and (old @steps).is_prefix_of(@steps)
  claim faults_of(@jobs) == faults_of(old @jobs) + faults
  claim have_connectors_first(@steps)
  claim every name: Text {
    replacements_in(@steps, name) == (if worn.has(name) { 1 } else { 0 })
  }

  claim if are_workable(faults) { mends(actions_of(@steps), faults) }

  connectors = worn.keys().sorted()
  prove connectors.all_distinct(name => name)
  prove every name: Text { connectors.has(name) == worn.has(name) }
  proof distinct_are_counted_once(connectors)
  for done, new in retermination.plan(connectors, faults) {
    invariant (old @jobs).is_prefix_of(@jobs) and (old @steps).is_prefix_of(@steps)
    invariant faults_of(@jobs) == faults_of(old @jobs)
    invariant every step in @steps { step.action is :inspect | :reterminate(_) }
    invariant every name: Text {
      replacements_in(@steps, name) == connectors[..done].count_of(name)
    }

    invariant if are_workable(faults) {
      mends(actions_of(@steps), mended_by(faults, connectors[..done], 0))
    }

    spec earlier = actions_of(@steps)
    @add_job(:connector(new), [:reterminate(new)])
    prove actions_of(@steps) == earlier + [Action.reterminate(new)]
    prove connectors[..done + 1] == connectors[..done] + [new.connector]
    proof {
      if are_workable(faults) {
        retermination.one_more_connector(earlier, faults, connectors[..done], new)
      }
    }
  }

  spec first_steps = @steps
  for done, fault in faults {
    invariant (old @jobs).is_prefix_of(@jobs) and adds_no_connector(first_steps, @steps)
    invariant faults_of(@jobs) == faults_of(old @jobs) + faults[..done]
    invariant if are_workable(faults) {
      mends(actions_of(@steps), mended_by(faults, connectors, done))
    }

    spec earlier = actions_of(@steps)
    left = retermination.actions_left(fault, worn)
    @add_job(:repair(fault), left)
    prove actions_of(@steps) == earlier + left
    proof {
      if are_workable(faults) {
        retermination.one_more_fault(earlier, faults, connectors, done, left)
      }
    }
  }

  proof connectors_are_unchanged(first_steps, @steps)
  proof {
    if are_workable(faults) {
      assembly.order_is_ignored(
        actions_of(@steps),
        mended_by(faults, connectors, faults.size),
        faults,
      )
    }
  }
}

// Holds the harness as if there had been no order. Findings come before any repair, so all of its
// faults are still waiting.
fn Rework.withdraw_order(edit self) {
  claim faults_of(@jobs) == faults_of(old @jobs) and @steps.is_empty() and @is_held()

  proof connectors_have_no_faults(@jobs)
  jobs = @jobs.filter(job => job is not :connector(_))
  @jobs = []
  @add_jobs(jobs)
  if not @is_held() { panic("an order's pins are still worn without it") }
}
