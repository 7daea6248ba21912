// What a test bench sends.
import json { Json }
import ./design { Design }
import ./wiring { Group, Pin, Wiring }

// A full test probes every pin of the design, including the spares.
pub type Report = full(Full) | partial(Partial)
pub Report is Json { tag = :member("scope") }

pub data Full { groups: Wiring }

pub data Partial { probed: List<Pin>, groups: Wiring }
  where not probed.is_empty(), "needs at least one probed pin",
    are_among(groups, probed), "has a pin that wasn't probed"

fn are_among(groups: [Group], pins: [Pin]) -> Bool {
  known = Set.of(pins)
  groups.all(group => group.all(pin => known.has(pin)))
}

// A pin of the report that the design doesn't have, as when a bench has the wrong fixture.
pub fn Report.unknown_pin(self, intended: Design) -> Pin? {
  pins = match self {
    :full(full) => wiring.pins_in(full.groups)
    :partial(partial) => copy partial.probed
  }

  pins.first_where(pin => not design.exists(pin, intended.connectors))
}

// Whether the pins that were probed are connected as the design says.
pub fn Report.matches(self, intended: Design) -> Bool {
  claim if self is :full(full) {
    result == wiring.join_same_pins(intended.groups, full.groups)
  }

  match self {
    :full(full) => wiring.matches(intended.groups, full.groups)
    :partial(partial) => {
      probed = Set.of(partial.probed)
      expected = intended.groups.map(group => group.filter(pin => probed.has(pin)))
      wiring.matches(expected, partial.groups)
    }
  }
}
