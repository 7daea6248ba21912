// What an engineer says a harness should be.
import json { Json }
import ./wiring { Name, Pin, PinNumber, Wiring }

const max_pins = 5_000

// How many pins each connector has. They're numbered from 1.
pub type Connectors = Map<Name, PinNumber>
  where it.values().sum() <= max_pins, "can't have more than 5000 pins in all"

// A pin that's in no group is a spare, and has to stay unconnected. `reinsertion_limit` is how
// often repairs may push a wire into any one pin of a connector, and `replacement_limits` is how
// often each connector of a harness may be replaced.
pub data Design {
  connectors: Connectors,
  groups: Wiring,
  reinsertion_limit: Size,
  replacement_limits: Map<Name, Size>? = none,
}
  where not groups.is_empty(), "needs at least one group",
    groups.all(group => group.size >= 2), "needs at least two pins in each group",
    groups.all(group => group.all(pin => exists(pin, connectors))),
    "has a pin in a group that isn't in a connector",
    are_known(replacement_limits, connectors), "has a replacement limit for an unknown connector"

pub Design is Json { null_is_none = false }

pub fn Design.replacement_limit(self, connector: Str) -> Size {
  @replacement_limits?.get(connector) else 0
}

pub fn exists(pin: Pin, connectors: Connectors) -> Bool {
  connectors.get(pin.connector) is some(count) and pin.number <= count
}

fn are_known(limits: Map<Name, Size>?, connectors: Connectors) -> Bool {
  named = limits else return true
  named.all((name, _) => connectors.has(name))
}
