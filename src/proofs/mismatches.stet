// Why sorting groups, and filing them by the labels of those that overlap, loses no connection.
part of mismatches

proof fn order_of_pins_is_ignored(groups: [Group], reordered: [Group]) {
  require are_tidy(groups), reordered.size == groups.size
  require every index, group in groups { is_permutation(reordered[index], group) }
  claim are_tidy(reordered) and join_same_pins(reordered, groups)
}

pub proof fn order_of_groups_is_ignored(groups: [Group], reordered: [Group]) {
  require are_tidy(groups), is_permutation(reordered, groups)
  claim are_tidy(reordered) and join_same_pins(reordered, groups)
}

spec fn are_merged(sets: graph.UnionFind, homes: Map<Pin, Size>, pins: [Pin], number: Int) -> Bool {
  every pin in pins {
    if homes.get(pin) is some(home) { sets.smallest_in_set(home) == sets.smallest_in_set(number) }
  }
}

spec fn are_shared_by_overlaps(labels: [Size], expected: [Group], measured: [Group]) -> Bool {
  labels.size == expected.size + measured.size and every i, wanted in expected {
    every j, found in measured {
      every pin in found {
        if wanted.has(pin) { labels[i] == labels[expected.size + j] }
      }
    }
  }
}

// Those of the first `count` groups that have this label.
spec fn labeled(groups: [Group], labels: [Size], label: Size, count: Int) -> [Group] {
  if count <= 0 or count > groups.size or count > labels.size { return [] }
  earlier = labeled(groups, labels, label, count - 1)
  if labels[count - 1] == label { earlier + [groups[count - 1]] } else { earlier }
}

proof fn what_is_labeled(groups: [Group], labels: [Size], label: Size, count: Int) {
  require 0 <= count <= groups.size, labels.size == groups.size, are_tidy(groups)
  claim every group in labeled(groups, labels, label, count) {
    any index in 0..count { labels[index] == label and groups[index] == group }
  }

  claim every index in 0..count {
    if labels[index] == label { labeled(groups, labels, label, count).has(groups[index]) }
  }

  claim are_tidy(labeled(groups, labels, label, count))

  if count > 0 { what_is_labeled(groups, labels, label, count - 1) }
}

spec fn is_filed(part: Mismatch?, expected: [Group], measured: [Group]) -> Bool {
  filed = part else return expected.is_empty() and measured.is_empty()
  filed.expected == expected and filed.measured == measured
}

spec fn label_of(pin: Pin, labels: [Size], expected: [Group], measured: [Group]) -> Size? {
  if expected.find_where(group => group.has(pin)) is some(index) { return labels.get(index) }
  labels.get(expected.size + try measured.find_where(group => group.has(pin)))
}

proof fn labels_divide(
  keys: [Size],
  parts: [Mismatch],
  labels: [Size],
  expected: [Group],
  measured: [Group],
) {
  require are_tidy(expected), are_tidy(measured), are_shared_by_overlaps(labels, expected, measured)
  require keys.size == parts.size, keys.all_distinct(key => key)
  require every index, part in parts {
    part.expected == labeled(expected, labels[..expected.size], keys[index], expected.size)
      and part.measured == labeled(measured, labels[expected.size..], keys[index], measured.size)
  }

  require every label in labels { keys.has(label) }
  claim divide(parts, expected, measured)

  prove every index, part in parts {
    is_part_of(part, expected, measured) and every pin: Pin {
      part.has(pin) == (label_of(pin, labels, expected, measured) == keys[index])
    }
  } by {
    what_is_labeled(expected, labels[..expected.size], keys[index], expected.size)
    what_is_labeled(measured, labels[expected.size..], keys[index], measured.size)
  }

  prove every pin: Pin {
    count_with_pin(parts, pin) == Int(has_pin(expected, pin) or has_pin(measured, pin))
  }
}

proof fn matching_parts_can_go(
  parts: [Mismatch],
  kept: [Mismatch],
  expected: [Group],
  measured: [Group],
) {
  require divide(parts, expected, measured)
  require kept == parts.filter(part => part.expected != part.measured)
  claim divide(kept, expected, measured)

  prove every pin: Pin { count_with_pin(kept, pin) <= count_with_pin(parts, pin) }
}
