// Checks that the faults an inspector reports can be turned into steps. Whether they're true is for
// the next test to say.
import error
import ./fault { Fault, Mismatch, are_workable, share_no_pin }
import ./wiring { Group, Pin }

// Returns the faults in the order to repair them, or fails with 400.
pub fn accept(inspected: Mismatch, faults: [Fault]) -> List<Fault> {
  claim if succeeds { are_workable(result) }
  claim if succeeds {
    every fault: Fault { result.has(fault) == faults.has(fault) }
  }

  claim if succeeds {
    every fault in faults { fault.is_within(inspected) }
  }

  scope = Scope {
    expected: inspected.expected,
    homes: wiring.group_indexes(inspected.expected),
    connected: Set.of(wiring.pins_in(inspected.measured)),
  }

  for index, fault in faults {
    scope.check(fault) catch e { fail error.with_field(e, "faults[{index}]") }
  }

  misplaced = faults.filter(fault => fault.kind() == :misplaced)
  breaks = faults.filter(fault => fault.kind() == :broken)
  shorts = faults.filter(fault => fault.kind() == :shorted)
  error.check(share_no_pin(misplaced), "a pin can be in only one swap, cycle or shift")
  error.check(share_no_pin(breaks), "a pin can be in only one break")
  distinct_shorts = Set.of(shorts.map(short => short.pins().sorted()))
  error.check(distinct_shorts.size == shorts.size, "a short can be listed only once")

  // Breaks and shorts name wires by the pins that they belong in, so the wires go there first.
  misplaced + breaks + shorts
}

// The part of a harness that an inspection is about.
type Scope { expected: List<Group>, homes: Map<Pin, Size>, connected: Set<Pin> }

fn Scope.check(self, fault: Fault) {
  claim if succeeds { fault.is_well_formed() }
  claim if succeeds {
    every pin: Pin {
      if fault.names(pin) { @homes.has(pin) or @connected.has(pin) }
    }
  }

  pins = fault.pins()
  error.check(Set.of(pins).size == pins.size, "has a pin twice")
  error.check(
    pins.all(pin => @homes.has(pin) or @connected.has(pin)),
    "has a pin that this inspection isn't about",
  )

  match fault {
    :swap(_) => error.check(pins.size == 2 and @are_wired(pins), "needs two pins, and no spare")
    :cycle(_) =>
      error.check(pins.size >= 3 and @are_wired(pins), "needs three or more pins, and no spare")
    :shift(_) => {
      error.check(
        pins.size >= 2 and @are_wired(pins[1..]),
        "needs two or more pins, of which only the first may be a spare",
      )
      error.check(not @connected.has(pins[pins.size - 1]), "has to end at an empty pin")
    }
    :broken(_) => error.check(@can_break(pins), "needs both ends of a wire, or pins of one splice")
    :short(short) => error.check(
      @is_whole_group(short.groups.0) and @is_whole_group(short.groups.1),
      "needs a whole group or a spare pin on each side",
    )
  }
}

fn Scope.are_wired(self, pins: [Pin]) -> Bool { pins.all(pin => @homes.has(pin)) }

// The size of the group that all of these pins are in, if there is one.
fn Scope.size_of_group(self, pins: [Pin]) -> Size? {
  home = try @homes.get(try pins.first())
  if pins.all(pin => @homes.get(pin) == home) { @expected[home].size } else { none }
}

fn Scope.can_break(self, pins: [Pin]) -> Bool {
  @size_of_group(pins) is some(size) and (size > 2 or pins.size == 2)
}

fn Scope.is_whole_group(self, pins: [Pin]) -> Bool {
  is_spare = pins is [pin] and not @homes.has(pin)
  is_spare or @size_of_group(pins) == pins.size
}
