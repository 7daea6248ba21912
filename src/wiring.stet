// Pins, groups of connected pins, and the comparison that decides whether a harness passes.

const name_characters = ascii_set_where(c => c is 'a'..='z' | 'A'..='Z' | '0'..='9' | '-' | '_')

fn is_name(text: Str) -> Bool {
  1 <= text.size <= 40 and text.bytes.all(byte => name_characters.has(byte))
}

// The name of a connector, a design or a harness. Case matters.
pub type Name = Text where is_name(it), "must be 1 to 40 letters, digits, hyphens or underscores"

pub type PinNumber = Int where 1 <= it <= 250

// A position in a connector, written as "J1.4".
pub data Pin { connector: Text, number: PinNumber }
pub Pin is Ordered

pub Pin is Shown {
  fn text(self) -> Text { "{@connector}.{@number}" }
}

pub Pin is FromText {
  misfit = "must be a connector and a pin's number, as in J1.4"

  fn read(text: Str) -> Pin? {
    (connector, digits) = text.cut('.')
    number = try (try digits).to_u64()
    Pin { connector: try Name.of(connector), number: try PinNumber.of(number) }
  }
}

// Pins that are all connected to each other, by a wire or through a splice.
pub type Group = List<Pin>

pub spec fn has_pin(groups: [Group], pin: Pin) -> Bool {
  any group in groups { group.has(pin) }
}

pub fn pins_in(groups: [Group]) -> List<Pin> {
  claim every pin: Pin { result.has(pin) == has_pin(groups, pin) }
  claim if are_tidy(groups) { result.all_distinct(pin => pin) }

  groups.flat_map(group => group)
}

pub fn without(pins: [Pin], unwanted: [Pin]) -> List<Pin> {
  claim result == pins.filter(pin => not unwanted.has(pin))

  left_out = Set.of(unwanted)
  pins.filter(pin => not left_out.has(pin))
}

// How a harness is wired. A pin that's in no group is connected to nothing.
pub type Wiring = List<Group> where has_no_repeats(it), "can't have a pin twice"

// For each pin, the index of its group.
pub fn group_indexes(groups: [Group]) -> Map<Pin, Size> {
  claim every pin, index in result { index < groups.size and groups[index].has(pin) }
  claim every group in groups {
    every pin in group { result.has(pin) }
  }

  var indexes = Map<Pin, Size>()
  for index, group in groups {
    for pin in group { indexes[pin] = index }
  }

  indexes
}

pub spec fn are_disjoint(groups: [Group]) -> Bool {
  every i, first in groups {
    every j, second in groups {
      i == j or every pin in first { not second.has(pin) }
    }
  }
}

// Whether no pin is there twice, and none is alone.
pub spec fn are_tidy(groups: [Group]) -> Bool {
  are_disjoint(groups)
    and every group in groups { group.size >= 2 and group.all_distinct(pin => pin) }
}

pub fn has_no_repeats(groups: [Group]) -> Bool {
  claim if result { are_disjoint(groups) }
  claim if result {
    every group in groups { group.all_distinct(pin => pin) }
  }

  indexes = group_indexes(groups)
  every index, group in groups {
    Set.of(group).size == group.size and group.all(pin => indexes.get(pin) == index)
  }
}

// Whether a meter would find these two pins connected.
pub spec fn are_joined(groups: [Group], a: Pin, b: Pin) -> Bool {
  a == b or any group in groups { group.has(a) and group.has(b) }
}

// What it means for a test to match a design: they agree about every pair of pins.
pub spec fn join_same_pins(first: [Group], second: [Group]) -> Bool {
  every a: Pin {
    every b: Pin { are_joined(first, a, b) == are_joined(second, a, b) }
  }
}

// Whether `outer` has every connection that `inner` has.
fn includes(outer: Wiring, inner: [Group]) -> Bool {
  claim result == every group in inner {
    every a in group {
      every b in group { are_joined(outer, a, b) }
    }
  }

  indexes = group_indexes(outer)
  inner.all(group => {
    group.all(pin => {
      pin == group[0] or (indexes.has(pin) and indexes.get(pin) == indexes.get(group[0]))
    })
  })
}

pub fn matches(expected: Wiring, measured: Wiring) -> Bool {
  claim result == join_same_pins(expected, measured)

  includes(expected, measured) and includes(measured, expected)
}
