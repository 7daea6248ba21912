// What can be wrong with a harness.
import json { Json }
import ./wiring { Group, Pin }

// - In a `swap`, a `cycle` and a `shift`, the wire that's now in each pin belongs in the next one.
//   The last of a swap's two pins, or of a cycle's three or more, has the first one's wire. The
//   last pin of a shift is empty.
// - `broken` has both ends of a plain wire, or the pins that are cut off from their splice.
pub type Fault = swap(AtPins) | cycle(AtPins) | shift(AtPins) | broken(AtPins) | short(Between)

pub Fault is Json {
  tag = :member("type")
  broken as "break"
}

pub data AtPins { pins: List<Pin> }
pub data Between { groups: (Group, Group) }

pub type Kind = misplaced | broken | shorted

pub fn Fault.kind(self) -> Kind {
  match self {
    :swap(_) | :cycle(_) | :shift(_) => :misplaced
    :broken(_) => :broken
    :short(_) => :shorted
  }
}

pub spec fn Fault.names(self, pin: Pin) -> Bool {
  match self {
    :swap(at) | :cycle(at) | :shift(at) | :broken(at) => at.pins.has(pin)
    :short(between) => between.groups.0.has(pin) or between.groups.1.has(pin)
  }
}

pub spec fn is_named(faults: [Fault], kind: Kind, pin: Pin) -> Bool {
  any fault in faults { fault.kind() == kind and fault.names(pin) }
}

// Whether this says that the wire in `place` belongs in `home`.
pub spec fn Fault.misplaces(self, place: Pin, home: Pin) -> Bool {
  match self {
    :swap(at) | :cycle(at) =>
      are_adjacent(at.pins, place, home) or (at.pins.last() == place and at.pins.first() == home)
    :shift(at) => are_adjacent(at.pins, place, home)
    :broken(_) | :short(_) => false
  }
}

// Whether `second` comes straight after `first`.
pub spec fn are_adjacent(pins: [Pin], first: Pin, second: Pin) -> Bool {
  any index in 1..pins.size { pins[index - 1] == first and pins[index] == second }
}

// A swap, a cycle or a shift has at least two pins, and none twice.
pub spec fn Fault.is_well_formed(self) -> Bool {
  match self {
    :swap(at) | :cycle(at) | :shift(at) => at.pins.size >= 2 and at.pins.all_distinct(pin => pin)
    :broken(_) | :short(_) => true
  }
}

// Whether no wire that `later` moves is disturbed by repairing `earlier` first.
pub spec fn can_follow(earlier: [Fault], later: Fault) -> Bool {
  later.kind() != :misplaced or every fault in earlier {
    every pin: Pin { not (fault.names(pin) and later.names(pin)) }
  }
}

// Whether these can be repaired one after another.
pub spec fn are_workable(faults: [Fault]) -> Bool {
  every index, fault in faults {
    fault.is_well_formed() and can_follow(faults[..index], fault)
  }
}

// Whether no pin is in two different swaps, cycles or shifts.
pub spec fn are_untangled(faults: [Fault]) -> Bool {
  every first in faults {
    every second in faults {
      if first != second and first.kind() == :misplaced and second.kind() == :misplaced {
        every pin: Pin { not (first.names(pin) and second.names(pin)) }
      }
    }
  }
}

pub spec fn are_apart(faults: [Fault]) -> Bool {
  every i, first in faults {
    every j, second in faults {
      i == j or every pin: Pin { not (first.names(pin) and second.names(pin)) }
    }
  }
}

pub fn share_no_pin(faults: [Fault]) -> Bool {
  claim if result { are_apart(faults) }
  claim if result {
    every fault in faults {
      if fault is :swap(at) | :cycle(at) | :shift(at) { at.pins.all_distinct(pin => pin) }
    }
  }

  wiring.has_no_repeats(faults.map(fault => fault.pins()))
}

pub fn Fault.pins(self) -> List<Pin> {
  claim every pin: Pin { result.has(pin) == @names(pin) }
  claim if self is :swap(at) | :cycle(at) | :shift(at) { identical(result, at.pins) }

  match self {
    :swap(at) | :cycle(at) | :shift(at) | :broken(at) => at.pins
    :short(between) => between.groups.0 + between.groups.1
  }
}

// Some of a design's groups, and the groups that a bench found in their place.
pub data Mismatch { expected: List<Group> = [], measured: List<Group> = [] }

pub spec fn Mismatch.is_tidy(self) -> Bool {
  wiring.are_tidy(@expected) and wiring.are_tidy(@measured)
}

pub spec fn Mismatch.has(self, pin: Pin) -> Bool {
  wiring.has_pin(@expected, pin) or wiring.has_pin(@measured, pin)
}

// Whether this has the pins of every connection that's missing or extra.
pub spec fn Mismatch.covers(self, design: [Group], test: [Group]) -> Bool {
  every a: Pin {
    every b: Pin {
      if wiring.are_joined(design, a, b) != wiring.are_joined(test, a, b) { @has(a) }
    }
  }
}

pub spec fn Fault.is_within(self, mismatch: Mismatch) -> Bool {
  every pin: Pin {
    if @names(pin) { mismatch.has(pin) }
  }
}

pub spec fn Fault.is_outside(self, mismatch: Mismatch) -> Bool {
  every pin: Pin {
    if @names(pin) { not mismatch.has(pin) }
  }
}

// A mismatch, and the faults that explain it.
pub data Explained { mismatch: Mismatch, faults: List<Fault> }

// A mismatch that a person has to look at. `candidates` has up to two ways in which misplaced wires
// would explain it, as hints. There may be others.
pub data Inspection { mismatch: Mismatch, candidates: List<List<Fault>> }
