// Why sorting groups, and filing them by the labels of those that overlap, loses no connection.
part of mismatches

proof fn order_of_pins_is_ignored(groups: [Group], reordered: [Group]) {
  require are_tidy(groups), reordered.size == groups.size
  require every index, group in groups { is_permutation(reordered[index], group) }
  claim are_tidy(reordered) and join_same_pins(reordered, groups)

  prove every index, group in groups {
    reordered[index].size == group.size
      and reordered[index].all_distinct(pin => pin)
      and every pin: Pin { reordered[index].has(pin) == group.has(pin) }
  } by {
    permutation_has_same_items(reordered[index], group)
    permutation_distinct(reordered[index], group, pin => pin)
  }
}

pub proof fn order_of_groups_is_ignored(groups: [Group], reordered: [Group]) {
  require are_tidy(groups), is_permutation(reordered, groups)
  claim are_tidy(reordered) and join_same_pins(reordered, groups)

  permutation_has_same_items(reordered, groups)
  permutation_all_pairs(reordered, groups, (first, second) => every pin in first {
    not second.has(pin)
  })
}

spec fn are_merged(sets: graph.UnionFind, homes: Map<Pin, Size>, pins: [Pin], number: Int) -> Bool {
  every pin in pins {
    if homes.get(pin) is some(home) { sets.smallest_in_set(home) == sets.smallest_in_set(number) }
  }
}

spec fn are_shared_by_overlaps(labels: [Size], expected: [Group], measured: [Group]) -> Bool {
  labels.size == expected.size + measured.size and every i, wanted in expected {
    every j, found in measured {
      every pin in found {
        if wanted.has(pin) { labels[i] == labels[expected.size + j] }
      }
    }
  }
}

// Those of the first `count` groups that have this label.
spec fn labeled(groups: [Group], labels: [Size], label: Size, count: Int) -> [Group] {
  if count <= 0 or count > groups.size or count > labels.size { return [] }
  earlier = labeled(groups, labels, label, count - 1)
  if labels[count - 1] == label { earlier + [groups[count - 1]] } else { earlier }
}

proof fn what_is_labeled(groups: [Group], labels: [Size], label: Size, count: Int) {
  require 0 <= count <= groups.size, labels.size == groups.size, are_tidy(groups)
  claim every group in labeled(groups, labels, label, count) {
    any index in 0..count { labels[index] == label and groups[index] == group }
  }

  claim every index in 0..count {
    if labels[index] == label { labeled(groups, labels, label, count).has(groups[index]) }
  }

  claim are_tidy(labeled(groups, labels, label, count))

  if count > 0 { what_is_labeled(groups, labels, label, count - 1) }
}

spec fn is_filed(part: Mismatch?, expected: [Group], measured: [Group]) -> Bool {
  filed = part else return expected.is_empty() and measured.is_empty()
  filed.expected == expected and filed.measured == measured
}

// Whether `chosen` has just the groups with this label.
spec fn are_chosen(chosen: [Group], groups: [Group], labels: [Size], label: Size) -> Bool {
  labels.size == groups.size
    and are_tidy(chosen)
    and (every group in chosen {
      any index, other in groups { labels[index] == label and other == group }
    })
    and every index, group in groups {
      if labels[index] == label { chosen.has(group) }
    }
}

spec fn is_labeled(pin: Pin, groups: [Group], labels: [Size], label: Size) -> Bool {
  every index, group in groups {
    if group.has(pin) { labels.get(index) == label }
  }
}

proof fn connections_are_kept(
  chosen: [Group],
  groups: [Group],
  labels: [Size],
  label: Size,
  a: Pin,
) {
  require are_chosen(chosen, groups, labels, label), is_labeled(a, groups, labels, label)
  claim every b: Pin { are_joined(chosen, a, b) == are_joined(groups, a, b) }
}

spec fn has_label(
  part: Mismatch,
  label: Size,
  labels: [Size],
  expected: [Group],
  measured: [Group],
) -> Bool {
  labels.size == expected.size + measured.size
    and are_chosen(part.expected, expected, labels[..expected.size], label)
    and are_chosen(part.measured, measured, labels[expected.size..], label)
}

spec fn label_of(pin: Pin, labels: [Size], expected: [Group], measured: [Group]) -> Size? {
  if expected.find_where(group => group.has(pin)) is some(index) { return labels.get(index) }
  labels.get(expected.size + try measured.find_where(group => group.has(pin)))
}

proof fn one_label(
  part: Mismatch,
  label: Size,
  labels: [Size],
  expected: [Group],
  measured: [Group],
) {
  require are_tidy(expected), are_tidy(measured), are_shared_by_overlaps(labels, expected, measured)
  require has_label(part, label, labels, expected, measured)
  claim is_part_of(part, expected, measured)
  claim every pin: Pin {
    part.has(pin) == (label_of(pin, labels, expected, measured) == label)
  }

  (of_expected, of_measured) = (labels[..expected.size], labels[expected.size..])
  prove every pin: Pin {
    if part.has(pin) {
      is_labeled(pin, expected, of_expected, label)
        and is_labeled(pin, measured, of_measured, label)
    }
  }

  prove every a: Pin {
    if part.has(a) {
      every b: Pin {
        are_joined(part.expected, a, b) == are_joined(expected, a, b)
          and are_joined(part.measured, a, b) == are_joined(measured, a, b)
      }
    }
  } by {
    connections_are_kept(part.expected, expected, of_expected, label, a)
    connections_are_kept(part.measured, measured, of_measured, label, a)
  }
}

proof fn labels_divide(
  keys: [Size],
  parts: [Mismatch],
  labels: [Size],
  expected: [Group],
  measured: [Group],
) {
  require are_tidy(expected), are_tidy(measured), are_shared_by_overlaps(labels, expected, measured)
  require keys.size == parts.size, keys.all_distinct(key => key)
  require every index, part in parts {
    part.expected == labeled(expected, labels[..expected.size], keys[index], expected.size)
      and part.measured == labeled(measured, labels[expected.size..], keys[index], measured.size)
  }

  require every label in labels { keys.has(label) }
  claim divide(parts, expected, measured)

  prove every index, part in parts {
    is_part_of(part, expected, measured) and every pin: Pin {
      part.has(pin) == (label_of(pin, labels, expected, measured) == keys[index])
    }
  } by {
    what_is_labeled(expected, labels[..expected.size], keys[index], expected.size)
    what_is_labeled(measured, labels[expected.size..], keys[index], measured.size)
    one_label(part, keys[index], labels, expected, measured)
  }

  prove every pin: Pin {
    count_with_pin(parts, pin) == Int(has_pin(expected, pin) or has_pin(measured, pin))
  } by {
    if label_of(pin, labels, expected, measured) is some(label)
        and keys.find(label) is some(index) {
      count_differs_at(parts, index, part => part.has(pin), _ => false)
    }
  }
}

proof fn matching_parts_can_go(
  parts: [Mismatch],
  kept: [Mismatch],
  expected: [Group],
  measured: [Group],
) {
  require divide(parts, expected, measured)
  require kept == parts.filter(part => part.expected != part.measured)
  claim divide(kept, expected, measured)

  prove every pin: Pin { count_with_pin(kept, pin) <= count_with_pin(parts, pin) }
}
