// Why faults that pass the check explain their mismatch.
part of certainty

spec fn are_chains(faults: [Fault]) -> Bool {
  are_apart(faults)
    and every fault in faults { fault.kind() == :misplaced and fault.is_well_formed() }
}

proof fn links_are_named(fault: Fault) {
  require fault.kind() == :misplaced, fault.is_well_formed()
  claim every place: Pin {
    every home: Pin {
      if fault.misplaces(place, home) { fault.names(place) and fault.names(home) and place != home }
    }
  }

  claim every place: Pin {
    every home: Pin {
      every other: Pin {
        if fault.misplaces(place, home) and fault.misplaces(place, other) { home == other }
      }
    }
  }

  claim every pin: Pin {
    if fault.names(pin) {
      any other: Pin { fault.misplaces(pin, other) or fault.misplaces(other, pin) }
    }
  }

  :swap(at) | :cycle(at) | :shift(at) = fault else return
  prove every index in 1..at.pins.size { fault.misplaces(at.pins[index - 1], at.pins[index]) }
}

proof fn homes_are_unique(faults: [Fault]) {
  require are_chains(faults)
  claim every place: Pin {
    every home: Pin {
      every other: Pin {
        if (any fault in faults { fault.misplaces(place, home) })
            and any fault in faults { fault.misplaces(place, other) } {
          home == other
        }
      }
    }
  } by {
    if faults.find_where(fault => fault.misplaces(place, home)) is some(index) {
      links_are_named(faults[index])
    }

    if faults.find_where(fault => fault.misplaces(place, other)) is some(index) {
      links_are_named(faults[index])
    }
  }
}

proof fn what_is_named(homes: SpecMap<Pin, Pin>, faults: [Fault]) {
  require are_chains(faults), are_moves_of(homes, faults)
  claim every place: Pin {
    if homes.get(place) is some(home) {
      is_named(faults, :misplaced, place) and is_named(faults, :misplaced, home)
    }
  }

  claim every pin: Pin {
    if is_named(faults, :misplaced, pin) {
      homes.has(pin) or any place: Pin { homes.get(place) == pin }
    }
  }

  prove every fault in faults {
    (every place: Pin {
      every home: Pin {
        if fault.misplaces(place, home) { fault.names(place) and fault.names(home) }
      }
    })
      and every pin: Pin {
        if fault.names(pin) {
          homes.has(pin) or any place: Pin { homes.get(place) == pin }
        }
      }
  } by {
    links_are_named(fault)
  }
}

proof fn connections_correspond(actual: Misassembly, mismatch: Mismatch) {
  require mismatch.is_tidy(), actual.gives(mismatch)
  claim every pin: Pin {
    if has_pin(mismatch.measured, pin) { has_pin(mismatch.expected, actual.home(pin)) }
  }

  claim every home: Pin {
    if has_pin(mismatch.expected, home) {
      any pin: Pin { has_pin(mismatch.measured, pin) and actual.home(pin) == home }
    }
  }

  claim every a: Pin {
    every b: Pin {
      if has_pin(mismatch.measured, a) and has_pin(mismatch.measured, b) {
        are_joined(mismatch.measured, a, b)
            == are_joined(mismatch.expected, actual.home(a), actual.home(b))
          and (a == b or actual.home(a) != actual.home(b))
      }
    }
  }

  mismatches.order_of_groups_is_ignored(mismatch.expected, actual.wires)
  permutation_has_same_items(actual.wires, mismatch.expected)
  prove every index, found in mismatch.measured {
    found.all_distinct(pin => actual.home(pin))
      and every pin in found { actual.wires[index].has(actual.home(pin)) }
  } by {
    ties.ends_correspond(actual, found, actual.wires[index])
  }

  prove every index, wire in actual.wires {
    every home in wire {
      any pin in mismatch.measured[index] { actual.home(pin) == home }
    }
  } by {
    ties.ends_correspond(actual, mismatch.measured[index], wire)
  }
}

proof fn moves_explain(faults: [Fault], actual: Misassembly, mismatch: Mismatch) {
  require mismatch.is_tidy(), actual.gives(mismatch)
  require are_chains(faults), are_moves_of(actual.homes, faults)
  require every place: Pin {
    if actual.homes.has(place) { has_pin(mismatch.measured, place) }
  }

  claim explain(faults, mismatch)
  claim every fault in faults { fault.is_within(mismatch) }

  what_is_named(actual.homes, faults)
  connections_correspond(actual, mismatch)
  prove every pin: Pin {
    if is_named(faults, :misplaced, pin) { mismatch.has(pin) }
  }

  prove every pin: Pin {
    if has_pin(mismatch.measured, pin) { reaches(faults, pin, actual.home(pin)) }
  }

  prove every pin: Pin {
    every home: Pin {
      if reaches(faults, pin, home) {
        home == actual.home(pin)
          and (has_pin(mismatch.measured, pin)
            or (home == pin and not has_pin(mismatch.expected, pin)))
      }
    }
  }
}
