// Counts reinsertions and replacements, and keeps them within their limits.
part of rework

// ## The reinsertion limit

pub spec fn count_of(reinsertions: Map<Pin, Int>, pin: Pin) -> Int { reinsertions.get(pin) else 0 }

pub spec fn Rework.is_within_limit(self) -> Bool {
  (every pin: Pin { count_of(@reinsertions, pin) <= @reinsertion_limit })
    and have_connectors_first(@steps)
    and fit_limit(@reinsertions, @steps, @reinsertion_limit)
}

// Whether no repair comes before a new connector.
spec fn have_connectors_first(steps: [Step]) -> Bool {
  every later, step in steps {
    if step.action is :reterminate(_) {
      every earlier in 0..later { steps[earlier].action is :inspect | :reterminate(_) }
    }
  }
}

// Whether no pin would be past the limit once all of these steps were done.
spec fn fit_limit(reinsertions: Map<Pin, Int>, steps: [Step], limit: Int) -> Bool {
  every pin: Pin {
    (if replacements_in(steps, pin.connector) > 0 { 0 } else { count_of(reinsertions, pin) })
        + steps.sum(step => step.action.reinsertions_of(pin))
      <= limit
  }
}

// New connectors come before any reinsertion, so their pins count from zero.
fn pins_past_limit(reinsertions: Map<Pin, Int>, steps: [Step], limit: Size) -> List<Pin> {
  claim result.is_empty() == fit_limit(reinsertions, steps, limit)

  replaced = Set.of(steps.filter_map(step => step.action.new_connector()))
  var counts = reinsertions.filter((pin, _) => not replaced.has(pin.connector))
  prove every name: Text { replaced.has(name) == (replacements_in(steps, name) > 0) }
  for done, step in steps {
    invariant every pin: Pin {
      count_of(counts, pin)
        == (if replaced.has(pin.connector) { 0 } else { count_of(reinsertions, pin) })
          + steps[..done].sum(each => each.action.reinsertions_of(pin))
    }

    count_reinsertions(edit counts, step.action)
  }

  counts.filter_map((pin, count) => if count > limit { pin } else { none })
}

// If the steps would take a pin past the limit, the harness gets none at all. It keeps its jobs,
// for an order to plan again.
fn Rework.hold_if_worn(edit self) {
  @worn_pins = pins_past_limit(@reinsertions, @steps, @reinsertion_limit)
  if @is_held() { @steps = [] }
}

// ## Replacements

spec fn replacements_in(steps: [Step], connector: Text) -> Int {
  steps.count(step => step.action.replaces(connector))
}

pub spec fn Rework.times_replaced(self, connector: Text) -> Int {
  @replacements.get(connector) else 0
}

// The replacements that are finished or waiting.
pub spec fn Rework.times_ordered(self, connector: Text) -> Int {
  @times_replaced(connector) + replacements_in(@steps, connector)
}

fn Rework.has_replacement_left(self, connector: Str, intended: Design) -> Bool {
  (@replacements.get(connector) else 0) < intended.replacement_limit(connector)
}

// ## Counting a finished step

pub spec fn Rework.has_counts_of(self, earlier: Rework) -> Bool {
  identical(@reinsertions, earlier.reinsertions) and identical(@replacements, earlier.replacements)
}

// Whether the counts differ from the earlier ones by just this action.
pub spec fn Rework.has_counted(self, action: Action, earlier: Rework) -> Bool {
  (every pin: Pin {
    count_of(@reinsertions, pin) == action.count_after(pin, count_of(earlier.reinsertions, pin))
  })
    and every connector: Text {
      @times_replaced(connector)
        == earlier.times_replaced(connector) + (if action.replaces(connector) { 1 } else { 0 })
    }
}

// Takes the first step out of those that are waiting, and counts what it did.
fn Rework.count_next_step(edit self) {
  require not @steps.is_empty()
  claim @steps == (old @steps)[1..] and @has_counted((old @steps)[0].action, old self)
  claim if (old self).is_within_limit() { @is_within_limit() }

  action = @steps.remove(0).action
  count_reinsertions(edit @reinsertions, action)
  if action is :reterminate(new) {
    @reinsertions.retain((pin, _) => pin.connector != new.connector)
    @replacements.get_or_insert(new.connector, 0) += 1
  }
}

fn count_reinsertions(edit reinsertions: Map<Pin, Int>, action: Action) {
  claim every pin: Pin {
    count_of(reinsertions, pin) == count_of(old reinsertions, pin) + action.reinsertions_of(pin)
  }

  pins = action.reinserted()
  for done, reinserted in pins {
    invariant every pin: Pin {
      count_of(reinsertions, pin)
        == count_of(old reinsertions, pin) + pins[..done].count(each => each == pin)
    }

    reinsertions.get_or_insert(reinserted, 0) += 1
  }
}

// ## Another design's limits

// Whether the steps that are finished have done no more than this design allows.
pub spec fn Rework.counts_fit(self, intended: Design) -> Bool {
  (every pin: Pin { count_of(@reinsertions, pin) <= intended.reinsertion_limit })
    and every connector: Text {
      @times_replaced(connector) <= intended.replacement_limit(connector)
    }
}

// Takes on another design's limits, and withdraws the jobs unless they're all finished.
pub fn Rework.adopt_limits(edit self, intended: Design) {
  claim succeeds == (old self).counts_fit(intended)
  claim if fails { identical(self, old self) }
  claim if succeeds {
    @reinsertion_limit == intended.reinsertion_limit and @steps.is_empty() and not @is_held()
  }

  if @reinsertions.any((_, count) => count > intended.reinsertion_limit)
      or @replacements.any((name, count) => count > intended.replacement_limit(name)) {
    fail error.conflict(
      "this harness has had more reinsertions or replacements than that design allows",
      code: "over_limit",
    )
  }

  if not @steps.is_empty() or @is_held() { @cancel() }
  @reinsertion_limit = intended.reinsertion_limit
}
