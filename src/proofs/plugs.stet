// Why the few pairs of connectors that are tried include any that look exchanged.
part of plugs

spec fn is_index_of(indexes: Map<Pin, Size>, groups: [Group]) -> Bool {
  (every pin, index in indexes { index < groups.size and groups[index].has(pin) })
    and every index, group in groups {
      every pin in group { indexes.get(pin) == index }
    }
}

spec fn is_by_connector(wired: Map<Text, List<Pin>>, groups: [Group]) -> Bool {
  (every pin: Pin {
    if has_pin(groups, pin) { wired.has(pin.connector) }
  })
    and every connector, pins in wired {
      pins.all_distinct(pin => pin) and every pin: Pin {
        pins.has(pin) == (pin.connector == connector and has_pin(groups, pin))
      }
    }
}

spec fn is_found_exchanged(group: [Pin], measured: [Group], first: Text, second: Text) -> Bool {
  any found in measured { is_seen_as(group, found, first, second) }
}

proof fn two_wired_pins(connector: Text, pins: [Pin], groups: [Group]) {
  require pins.all_distinct(pin => pin)
  require every pin: Pin {
    pins.has(pin) == (pin.connector == connector and has_pin(groups, pin))
  }

  claim (pins.size >= 2) == has_two_wired_pins(connector, groups)
}

proof fn order_of_pair_is_ignored(intended: Design, measured: [Group]) {
  claim every a: Text {
    every b: Text {
      if look_exchanged(a, b, intended, measured) { look_exchanged(b, a, intended, measured) }
    }
  }
}

proof fn part_has_whole_groups(part: Mismatch, intended: Design, measured: [Group]) {
  require is_part_of(part, intended.groups, measured)
  claim every group in intended.groups {
    every pin in group {
      if part.has(pin) {
        any own in part.expected { group.has(own[0]) }
      }
    }
  } by {
    other = if pin == group[0] { group[1] } else { group[0] }
    prove other != pin
      and are_joined(intended.groups, pin, other)
      and are_joined(part.expected, pin, other)
    prove every own in part.expected {
      if own.has(pin) { are_joined(intended.groups, pin, own[0]) }
    }
  }
}
