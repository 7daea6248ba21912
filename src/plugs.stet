// Notices two connectors whose plugs may have been mixed up on the bench.
//
// A design can have thousands of connectors, which is too many to try every pair. So this tries
// only the pairs that could account for what became of one group.
part proofs/plugs

import ./design { Design }
import ./explanation {
  has_two_wired_pins, is_clear_of_exchanges, is_seen_as, look_exchanged, may_be_misplugged, seen_at,
}
import ./fault { Mismatch }
import ./mismatches { is_part_of }
import ./wiring { Group, Pin, Wiring, are_joined, has_pin }

// A design and a full test of it.
pub type Comparison {
  pub readonly intended: read Design,
  pub readonly measured: read Wiring,
  wired: Map<Text, List<Pin>>,  // by connector
  homes: Map<Pin, Size>,        // the index of each pin's group in the design
  found_in: Map<Pin, Size>,     // and in the test
}
  claim is_by_connector(@wired, @intended.groups)
  claim is_index_of(@homes, @intended.groups) and is_index_of(@found_in, @measured)

pub fn Comparison.new(intended: Design, measured: Wiring) -> Comparison {
  claim identical(result.intended, intended) and identical(result.measured, measured)

  ends = wiring.pins_in(intended.groups)
  wired = ends.group_by(pin => pin.connector)
  prove every connector, pins in wired { pins.all_distinct(pin => pin) } by {
    prove pins == ends.filter(pin => pin.connector == connector)
  }

  Comparison {
    intended,
    measured,
    wired,
    homes: wiring.group_indexes(intended.groups),
    found_in: wiring.group_indexes(measured),
  }
}

// Whether this part of the test has a wire of two connectors that look exchanged.
pub fn Comparison.has_exchange_in(self, part: Mismatch) -> Bool {
  proved require is_part_of(part, @intended.groups, @measured)
  claim result or is_clear_of_exchanges(part, @intended, @measured)

  proof part_has_whole_groups(part, @intended, @measured)
  part.expected.any(group => @reaches_exchanged(group[0]))
}

// Whether this pin's group in the design reaches either of two connectors that look exchanged.
fn Comparison.reaches_exchanged(self, pin: Pin) -> Bool {
  claim result == any group in @intended.groups {
    group.has(pin) and may_be_misplugged(group, @intended, @measured)
  }

  group = @intended.groups[@homes.get(pin) else return false]
  proof order_of_pair_is_ignored(@intended, @measured)
  @suspects(group).any(suspect => @has_partner(suspect, group))
}

fn Comparison.has_partner(self, pin: Pin, group: Group) -> Bool {
  proved require @intended.groups.has(group) and group.has(pin)
  claim result == any other: Text { look_exchanged(pin.connector, other, @intended, @measured) }

  // Nearly every pair fails on this group, so trying it first saves going through the others.
  @partners(pin.connector, group).any(other => {
    @finds_exchanged(group, pin.connector, other) and @look_exchanged(pin.connector, other)
  })
}

// If the group reaches two connectors that look exchanged, one of these pins is in one of them.
fn Comparison.suspects(self, group: Group) -> List<Pin> {
  claim every pin in result { group.has(pin) }
  claim every pin in group {
    every other: Text {
      if is_found_exchanged(group, @measured, pin.connector, other) {
        any suspect in result {
          suspect.connector == pin.connector or suspect.connector == other
        }
      }
    }
  }

  found = @found_with(group[0])

  // Two pins that are both in other connectors would still be joined.
  if wiring.without(group, found).first() is some(parted) { return [group[0], parted] }

  // And a group that kept its first pin could only gain a pin by losing one.
  if wiring.without(found, group).is_empty() { group } else { [group[0]] }
}

// The connectors that could be exchanged with this one, in which the group has a pin.
fn Comparison.partners(self, connector: Text, group: Group) -> List<Text> {
  claim every pin in group {
    every other: Text {
      if pin.connector == connector
          and @wired.has(other)
          and is_found_exchanged(group, @measured, connector, other) {
        result.has(other)
      }
    }
  }

  far_end = group.first_where(pin => pin.connector != connector) else return @wired.keys()
  @found_with(far_end).map(pin => pin.connector) + [far_end.connector]
}

// The measured group that has this pin, if there is one.
fn Comparison.found_with(self, pin: Pin) -> [Pin] {
  claim every found in @measured {
    if found.has(pin) { result == found }
  }

  index = @found_in.get(pin) else return []
  @measured[index]
}

fn Comparison.look_exchanged(self, first: Text, second: Text) -> Bool {
  claim result == look_exchanged(first, second, @intended, @measured)

  first != second
    and @intended.connectors.get(first) == @intended.connectors.get(second)
    and @finds_all_exchanged(first, second)
    and @finds_all_exchanged(second, first)
}

// Whether the connector has at least two wired pins, and each one's group is found exchanged.
fn Comparison.finds_all_exchanged(self, connector: Text, other: Text) -> Bool {
  claim result
    == (has_two_wired_pins(connector, @intended.groups) and every group in @intended.groups {
      if any pin in group { pin.connector == connector } {
        is_found_exchanged(group, @measured, connector, other)
      }
    })

  pins = @wired.get(connector) else return false
  proof two_wired_pins(connector, pins, @intended.groups)
  pins.size >= 2 and pins.all(pin => {
    home = @homes.get(pin) else panic("a wired pin is in a group")
    @finds_exchanged(@intended.groups[home], connector, other)
  })
}

// Whether the test has exactly this group, but with the two connectors' names exchanged.
fn Comparison.finds_exchanged(self, group: Group, first: Text, second: Text) -> Bool {
  proved require @intended.groups.has(group)
  claim result == is_found_exchanged(group, @measured, first, second)

  index = @found_in.get(exchanged(group[0], first, second)) else return false
  home = @homes.get(group[0])
  group.all(pin => @found_in.get(exchanged(pin, first, second)) == index)
    and @measured[index].all(pin => @homes.get(exchanged(pin, first, second)) == home)
}

fn exchanged(pin: Pin, first: Text, second: Text) -> Pin {
  claim result == seen_at(pin, first, second)

  if pin.connector != first and pin.connector != second { return pin }
  Pin { ..pin, connector: if pin.connector == first { second } else { first } }
}
