// Notices two connectors whose plugs may have been mixed up on the bench.
//
// A design can have thousands of connectors, which is too many to try every pair. So this tries
// only the pairs that could account for what became of one group.
import ./design { Design }
import ./wiring { Group, Pin, Wiring }

// A design and a full test of it.
pub type Comparison {
  intended: read Design,
  measured: read Wiring,
  wired: Map<Text, List<Pin>>,  // by connector
  homes: Map<Pin, Size>,        // the index of each pin's group in the design
  found_in: Map<Pin, Size>,     // and in the test
}

pub fn Comparison.new(intended: Design, measured: Wiring) -> Comparison {
  Comparison {
    intended,
    measured,
    wired: wiring.pins_in(intended.groups).group_by(pin => pin.connector),
    homes: wiring.group_indexes(intended.groups),
    found_in: wiring.group_indexes(measured),
  }
}

// Whether this group of the design has a pin in either of two connectors that look exchanged.
pub fn Comparison.reaches_exchanged(self, group: Group) -> Bool {
  @suspects(group).any(suspect => {
    // Nearly every pair fails on this group, so trying it first saves going through the others.
    @partners(suspect.connector, group).any(other => {
      @finds_exchanged(group, suspect.connector, other)
        and @look_exchanged(suspect.connector, other)
    })
  })
}

// If the group reaches two connectors that look exchanged, one of these pins is in one of them.
fn Comparison.suspects(self, group: Group) -> List<Pin> {
  found = @found_with(group[0])

  // Two pins that are both in other connectors would still be joined.
  if wiring.without(group, found).first() is some(parted) { return [group[0], parted] }

  // And a group that kept its first pin could only gain a pin by losing one.
  if wiring.without(found, group).is_empty() { group } else { [group[0]] }
}

// The connectors that could be exchanged with this one, in which the group has a pin.
fn Comparison.partners(self, connector: Str, group: Group) -> List<Text> {
  far_end = group.first_where(pin => pin.connector != connector) else return @wired.keys()
  @found_with(far_end).map(pin => pin.connector) + [far_end.connector]
}

// The measured group that has this pin, if there is one.
fn Comparison.found_with(self, pin: Pin) -> [Pin] {
  index = @found_in.get(pin) else return []
  @measured[index]
}

fn Comparison.look_exchanged(self, first: Str, second: Str) -> Bool {
  first != second
    and @intended.connectors.get(first) == @intended.connectors.get(second)
    and @finds_all_exchanged(first, second)
    and @finds_all_exchanged(second, first)
}

// Whether the connector has at least two wired pins, and each one's group is found exchanged.
fn Comparison.finds_all_exchanged(self, connector: Str, other: Str) -> Bool {
  pins = @wired.get(connector) else return false
  pins.size >= 2 and pins.all(pin => {
    home = @homes.get(pin) else panic("a wired pin is in a group")
    @finds_exchanged(@intended.groups[home], connector, other)
  })
}

// Whether the test has exactly this group, but with the two connectors' names exchanged.
fn Comparison.finds_exchanged(self, group: Group, first: Str, second: Str) -> Bool {
  index = @found_in.get(exchanged(group[0], first, second)) else return false
  home = @homes.get(group[0])
  group.all(pin => @found_in.get(exchanged(pin, first, second)) == index)
    and @measured[index].all(pin => @homes.get(exchanged(pin, first, second)) == home)
}

fn exchanged(pin: Pin, first: Str, second: Str) -> Pin {
  if pin.connector != first and pin.connector != second { return pin }
  Pin { ..pin, connector: if pin.connector == first { second } else { first } }
}
