// What it means for faults to explain a test, and to be its only explanation. Only claims use this.
import ./design { Design }
import ./fault { Fault, Mismatch, is_named }
import ./wiring { Group, Pin, are_joined, has_pin }

// Whether, with just these faults, a probe at `place` reaches the wire that belongs in `home`.
pub spec fn reaches(faults: [Fault], place: Pin, home: Pin) -> Bool {
  is_there = if is_named(faults, :misplaced, place) {
    any fault in faults { fault.misplaces(place, home) }
  } else {
    place == home
  }

  is_there and not is_named(faults, :broken, home)
}

pub spec fn are_shorted(faults: [Fault], a: Pin, b: Pin) -> Bool {
  any fault in faults { fault is :short(_) and fault.names(a) and fault.names(b) }
}

// Whether a bench would find these two pins connected, in a harness that has just these faults.
pub spec fn would_join(design: [Group], faults: [Fault], a: Pin, b: Pin) -> Bool {
  a == b or any x: Pin {
    any y: Pin {
      reaches(faults, a, x)
        and reaches(faults, b, y)
        and (are_joined(design, x, y) or are_shorted(faults, x, y))
    }
  }
}

// Whether a harness that has just these faults would measure as this one did.
pub spec fn explain(faults: [Fault], mismatch: Mismatch) -> Bool {
  every a: Pin {
    every b: Pin {
      would_join(mismatch.expected, faults, a, b) == are_joined(mismatch.measured, a, b)
    }
  }
}

// ## Other explanations

// Whole wires, in any pins. `wires` has the design's group that each measured group really is.
pub spec data Misassembly { homes: SpecMap<Pin, Pin>, wires: List<Group> }

// Where the wire that's in this pin belongs.
pub spec fn Misassembly.home(self, pin: Pin) -> Pin { @homes.get(pin) else pin }

// Whether this measures as the mismatch did, with each wire end in its own connector.
pub spec fn Misassembly.gives(self, mismatch: Mismatch) -> Bool {
  is_permutation(@wires, mismatch.expected)
    and @wires.size == mismatch.measured.size
    and every index, found in mismatch.measured { @turns_into(found, @wires[index]) }
}

pub spec fn Misassembly.turns_into(self, found: [Pin], wire: [Pin]) -> Bool {
  is_permutation(found.map(pin => @home(pin)), wire)
    and every pin in found { @home(pin).connector == pin.connector }
}

pub spec fn Misassembly.strays_in(self, found: [Pin]) -> Int {
  found.count(pin => @home(pin) != pin)
}

pub spec fn Misassembly.stray_count(self, measured: [Group]) -> Int {
  measured.sum(found => @strays_in(found))
}

pub spec fn Misassembly.agrees_on(self, other: Misassembly, found: [Pin]) -> Bool {
  every pin in found { @home(pin) == other.home(pin) }
}

// Whether every other misassembly that gives the mismatch has more ends out of place.
pub spec fn Misassembly.has_no_rival(self, mismatch: Mismatch) -> Bool {
  every rival: Misassembly {
    if rival.gives(mismatch)
        and rival.stray_count(mismatch.measured) <= @stray_count(mismatch.measured) {
      every found in mismatch.measured { @agrees_on(rival, found) }
    }
  }
}

pub spec fn are_moves_of(homes: SpecMap<Pin, Pin>, faults: [Fault]) -> Bool {
  every place: Pin {
    every home: Pin {
      (homes.get(place) == home) == any fault in faults { fault.misplaces(place, home) }
    }
  }
}

// Whether these faults describe the one simplest misassembly that gives the mismatch.
pub spec fn are_only_misplacement(faults: [Fault], mismatch: Mismatch) -> Bool {
  (every fault in faults { fault.kind() == :misplaced }) and any actual: Misassembly {
    are_moves_of(actual.homes, faults) and actual.gives(mismatch) and actual.has_no_rival(mismatch)
  }
}

// Whether this is one break or one short, misplaced wires alone can't give the mismatch, and any
// other break or short that would is of the same kind and in the same wires.
pub spec fn is_only_damage(fault: Fault, mismatch: Mismatch) -> Bool {
  is_one_defect(fault, mismatch.expected)
    and (every rival: Misassembly { not rival.gives(mismatch) })
    and every rival: Fault {
      if rival.kind() != :misplaced and explain([rival], mismatch) {
        is_covered(rival, fault, mismatch)
      }
    }
}

pub spec fn is_covered(rival: Fault, fault: Fault, mismatch: Mismatch) -> Bool {
  rival.kind() == fault.kind() and every pin: Pin {
    if rival.names(pin) and mismatch.has(pin) { fault.names(pin) }
  }
}

spec fn is_one_defect(fault: Fault, design: [Group]) -> Bool {
  match fault {
    :broken(at) => any group in design {
      if group.size == 2 { at.pins == group } else { at.pins is [branch] and group.has(branch) }
    }
    :short(between) => design.has(between.groups.0) and design.has(between.groups.1)
    :swap(_) | :cycle(_) | :shift(_) => false
  }
}

// ## Plugs that were mixed up on the bench

// Whether the test is as it would be if each of these connectors were in the other's socket.
pub spec fn look_exchanged(first: Text, second: Text, intended: Design, measured: [Group]) -> Bool {
  first != second
    and intended.connectors.get(first) == intended.connectors.get(second)
    and has_two_wired_pins(first, intended.groups)
    and has_two_wired_pins(second, intended.groups)
    and every group in intended.groups {
      if any pin in group { pin.connector == first or pin.connector == second } {
        any found in measured { is_seen_as(group, found, first, second) }
      }
    }
}

pub spec fn has_two_wired_pins(connector: Text, design: [Group]) -> Bool {
  any a: Pin {
    any b: Pin {
      a != b
        and a.connector == connector
        and b.connector == connector
        and has_pin(design, a)
        and has_pin(design, b)
    }
  }
}

// Whether `found` is exactly this group, but with the two connectors' names exchanged.
pub spec fn is_seen_as(group: [Pin], found: [Pin], first: Text, second: Text) -> Bool {
  (every pin in group { found.has(seen_at(pin, first, second)) })
    and every pin in found { group.has(seen_at(pin, first, second)) }
}

pub spec fn seen_at(pin: Pin, first: Text, second: Text) -> Pin {
  if pin.connector == first { return Pin { ..pin, connector: second } }
  if pin.connector == second { return Pin { ..pin, connector: first } }
  pin
}

// Whether the group has a pin in either of two connectors that look exchanged.
pub spec fn may_be_misplugged(group: [Pin], intended: Design, measured: [Group]) -> Bool {
  any pin in group {
    any other: Text { look_exchanged(pin.connector, other, intended, measured) }
  }
}

pub spec fn is_clear_of_exchanges(part: Mismatch, intended: Design, measured: [Group]) -> Bool {
  every group in intended.groups {
    if may_be_misplugged(group, intended, measured) {
      every pin in group { not part.has(pin) }
    }
  }
}
