// Splits the differences between a design and a test into parts that can be explained separately.
part proofs/mismatches

import graph
import ./fault { Mismatch }
import ./wiring { Group, Pin, Wiring, are_disjoint, are_joined, are_tidy, has_pin, join_same_pins }

// Whether the part has every connection that its pins have, in the design and in the test.
pub spec fn is_part_of(part: Mismatch, expected: [Group], measured: [Group]) -> Bool {
  part.is_tidy() and every a: Pin {
    if part.has(a) {
      every b: Pin {
        are_joined(part.expected, a, b) == are_joined(expected, a, b)
          and are_joined(part.measured, a, b) == are_joined(measured, a, b)
      }
    }
  }
}

pub spec fn count_with_pin(parts: [Mismatch], pin: Pin) -> Int {
  parts.count(part => part.has(pin))
}

// Whether no pin is in two parts, and one that's in none is connected as it should be.
pub spec fn divide(parts: [Mismatch], expected: [Group], measured: [Group]) -> Bool {
  (every part in parts { is_part_of(part, expected, measured) })
    and (every pin: Pin { count_with_pin(parts, pin) <= 1 })
    and every a: Pin {
      if count_with_pin(parts, a) == 0 {
        every b: Pin { are_joined(expected, a, b) == are_joined(measured, a, b) }
      }
    }
}

// The smallest parts that share no pin.
pub fn separate(expected: Wiring, measured: Wiring) -> List<Mismatch> {
  claim divide(result, expected, measured)

  parts = overlapping_parts(in_order(expected), in_order(measured))
  mismatched = parts.filter(part => part.expected != part.measured)
  proof matching_parts_can_go(parts, mismatched, expected, measured)
  mismatched
}

// Leaves out pins that are alone and sorts the rest, so that the order of a report doesn't matter.
fn in_order(groups: Wiring) -> List<Group> {
  claim are_tidy(result) and join_same_pins(result, groups)

  joining = groups.filter(group => group.size >= 2)
  each_sorted = joining.map(group => group.sorted())
  prove are_tidy(joining) and join_same_pins(joining, groups)
  proof order_of_pins_is_ignored(joining, each_sorted)
  each_sorted.sorted()
}

// A label for each expected group, and then for each measured one.
fn label_overlapping(expected: [Group], measured: [Group]) -> List<Size> {
  proved require are_disjoint(expected)
  claim are_shared_by_overlaps(result, expected, measured)

  var overlapping = graph.UnionFind.new()
  homes = wiring.group_indexes(expected)
  for index, group in measured {
    invariant every earlier in 0..index {
      are_merged(overlapping, homes, measured[earlier], expected.size + earlier)
    }

    for done, pin in group {
      invariant every earlier in 0..index {
        are_merged(overlapping, homes, measured[earlier], expected.size + earlier)
      }

      invariant are_merged(overlapping, homes, group[..done], expected.size + index)

      if homes.get(pin) is some(home) { _ = overlapping.union(home, expected.size + index) }
    }
  }

  overlapping.labels(expected.size + measured.size)
}

fn overlapping_parts(expected: [Group], measured: [Group]) -> List<Mismatch> {
  proved require are_tidy(expected) and are_tidy(measured)
  claim divide(result, expected, measured)

  labels = label_overlapping(expected, measured)
  (of_expected, of_measured) = (labels[..expected.size], labels[expected.size..])
  var parts = Map<Size, Mismatch>()
  for index, group in expected {
    invariant every label: Size {
      is_filed(parts.get(label), labeled(expected, of_expected, label, index), [])
    }

    parts.get_or_insert(of_expected[index], Mismatch {}).expected.push(group)
  }

  for index, group in measured {
    invariant every label: Size {
      is_filed(
        parts.get(label),
        labeled(expected, of_expected, label, expected.size),
        labeled(measured, of_measured, label, index),
      )
    }

    parts.get_or_insert(of_measured[index], Mismatch {}).measured.push(group)
  }

  proof labels_divide(parts.keys(), parts.values(), labels, expected, measured)
  parts.values()
}
