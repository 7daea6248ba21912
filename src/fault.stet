// What can be wrong with a harness.
import json { Json }
import ./wiring { Group, Pin }

// - In a `swap`, a `cycle` and a `shift`, the wire that's now in each pin belongs in the next one.
//   The last of a swap's two pins, or of a cycle's three or more, has the first one's wire. The
//   last pin of a shift is empty.
// - `broken` has both ends of a plain wire, or the pins that are cut off from their splice.
pub type Fault = swap(AtPins) | cycle(AtPins) | shift(AtPins) | broken(AtPins) | short(Between)

pub Fault is Json {
  tag = :member("type")
  broken as "break"
}

pub data AtPins { pins: List<Pin> }
pub data Between { groups: (Group, Group) }

pub type Kind = misplaced | broken | shorted

pub fn Fault.kind(self) -> Kind {
  match self {
    :swap(_) | :cycle(_) | :shift(_) => :misplaced
    :broken(_) => :broken
    :short(_) => :shorted
  }
}

pub spec fn Fault.names(self, pin: Pin) -> Bool {
  match self {
    :swap(at) | :cycle(at) | :shift(at) | :broken(at) => at.pins.has(pin)
    :short(between) => between.groups.0.has(pin) or between.groups.1.has(pin)
  }
}

pub spec fn is_named(faults: [Fault], kind: Kind, pin: Pin) -> Bool {
  any fault in faults { fault.kind() == kind and fault.names(pin) }
}

// A swap, a cycle or a shift has at least two pins, and none twice.
pub spec fn Fault.is_well_formed(self) -> Bool {
  match self {
    :swap(at) | :cycle(at) | :shift(at) => at.pins.size >= 2 and at.pins.all_distinct(pin => pin)
    :broken(_) | :short(_) => true
  }
}

pub fn Fault.pins(self) -> List<Pin> {
  claim every pin: Pin { result.has(pin) == @names(pin) }

  match self {
    :swap(at) | :cycle(at) | :shift(at) | :broken(at) => at.pins
    :short(between) => between.groups.0 + between.groups.1
  }
}

// Some of a design's groups, and the groups that a bench found in their place.
pub data Mismatch { expected: List<Group> = [], measured: List<Group> = [] }

// A mismatch, and the faults that explain it.
pub data Explained { mismatch: Mismatch, faults: List<Fault> }

// A mismatch that a person has to look at. `candidates` has up to two ways in which misplaced wires
// would explain it, as hints. There may be others.
pub data Inspection { mismatch: Mismatch, candidates: List<List<Fault>> }
