// Why faults that explain each part of a test explain the whole of it.
part of diagnosis

spec fn count_explaining(parts: [Explained], pin: Pin) -> Int {
  parts.count(part => part.mismatch.has(pin))
}

spec fn are_drawn_from(parts: [Mismatch], explained: [Explained]) -> Bool {
  every part in explained { parts.has(part.mismatch) and is_certain(part) }
}

spec fn are_shared_out(parts: [Mismatch], explained: [Explained], unclear: [Mismatch]) -> Bool {
  every pin: Pin {
    count_explaining(explained, pin) + count_with_pin(unclear, pin) == count_with_pin(parts, pin)
  }
}

spec fn is_contained(part: Explained) -> Bool {
  are_apart(part.faults)
    and every fault in part.faults { fault.is_well_formed() and fault.is_within(part.mismatch) }
}

spec fn is_accounted_for(a: Pin, faults: [Fault], expected: [Group], measured: [Group]) -> Bool {
  every b: Pin {
    would_join(expected, faults, a, b) == are_joined(measured, a, b)
  }
}

// Whether `faults` has the part's own, and no others that touch it.
spec fn is_left_alone(part: Explained, faults: [Fault]) -> Bool {
  (every fault in part.faults { faults.has(fault) })
    and every fault in faults { part.faults.has(fault) or fault.is_outside(part.mismatch) }
}

spec fn are_from(faults: [Fault], parts: [Explained]) -> Bool {
  every fault in faults {
    any part in parts { part.faults.has(fault) }
  }
}

spec fn is_reordering(reordered: [Fault], faults: [Fault]) -> Bool {
  (every fault: Fault { reordered.has(fault) == faults.has(fault) })
    and if are_apart(faults) { are_apart(reordered) }
}

proof fn faults_stay_apart(parts: [Explained], faults: [Fault]) {
  require faults == parts.flat_map(part => part.faults)
  require every part in parts { is_contained(part) }
  require every pin: Pin { count_explaining(parts, pin) <= 1 }
  claim are_from(faults, parts)
  claim are_apart(faults)
  claim every part in parts { is_left_alone(part, faults) }
  decreases parts.size

  last = parts.last() else return
  others = parts[..parts.size - 1]
  earlier = others.flat_map(part => part.faults)

  faults_stay_apart(others, earlier)

  prove every fault in earlier { fault.is_outside(last.mismatch) }
}

proof fn probes_stay_inside(faults: [Fault], part: Mismatch) {
  require every fault in faults { fault.is_within(part) or fault.is_outside(part) }
  claim every place: Pin {
    every home: Pin {
      if reaches(faults, place, home) { part.has(place) == part.has(home) }
    }
  }
}

proof fn other_faults_are_unseen(part: Explained, faults: [Fault], a: Pin) {
  require is_contained(part), is_left_alone(part, faults), part.mismatch.has(a)
  claim every b: Pin { reaches(faults, a, b) == reaches(part.faults, a, b) }
  claim every b: Pin { are_shorted(faults, a, b) == are_shorted(part.faults, a, b) }
}

proof fn part_is_accounted_for(
  part: Explained,
  faults: [Fault],
  expected: [Group],
  measured: [Group],
  a: Pin,
) {
  require is_part_of(part.mismatch, expected, measured), explain(part.faults, part.mismatch)
  require is_contained(part), is_left_alone(part, faults), part.mismatch.has(a)
  claim is_accounted_for(a, faults, expected, measured)

  probes_stay_inside(faults, part.mismatch)
  probes_stay_inside(part.faults, part.mismatch)
  prove every x: Pin {
    if part.mismatch.has(x) {
      every y: Pin {
        reaches(faults, x, y) == reaches(part.faults, x, y)
          and are_shorted(faults, x, y) == are_shorted(part.faults, x, y)
          and (part.mismatch.has(y)
            or not (are_shorted(part.faults, x, y) or are_joined(part.mismatch.expected, x, y)))
      }
    }
  } by {
    other_faults_are_unseen(part, faults, x)
  }

  prove every b: Pin {
    would_join(expected, faults, a, b) == would_join(part.mismatch.expected, part.faults, a, b)
  }
}

proof fn unnamed_pins_are_as_designed(design: [Group], faults: [Fault], a: Pin, b: Pin) {
  require every fault in faults { not fault.names(a) and not fault.names(b) }
  claim would_join(design, faults, a, b) == are_joined(design, a, b)
}

proof fn good_pin_is_accounted_for(
  parts: [Mismatch],
  faults: [Fault],
  expected: [Group],
  measured: [Group],
  a: Pin,
) {
  require divide(parts, expected, measured), count_with_pin(parts, a) == 0
  require every fault in faults {
    any part in parts { fault.is_within(part) }
  }

  claim is_accounted_for(a, faults, expected, measured)

  prove every part in parts {
    every b: Pin {
      if are_joined(expected, a, b) { not part.has(b) }
    }
  }
}

proof fn parts_add_up(
  parts: [Mismatch],
  explained: [Explained],
  unclear: [Mismatch],
  faults: [Fault],
  inspected: Mismatch,
  expected: [Group],
  measured: [Group],
) {
  require divide(parts, expected, measured)
  require are_drawn_from(parts, explained), are_shared_out(parts, explained, unclear)
  require is_reordering(faults, explained.flat_map(part => part.faults))
  require every pin: Pin {
    inspected.has(pin) == any part in unclear { part.has(pin) }
  }

  claim are_from(faults, explained) and are_apart(faults) and are_workable(faults)
  claim every fault in faults { fault.is_outside(inspected) }
  claim every a: Pin {
    inspected.has(a) or is_accounted_for(a, faults, expected, measured)
  }

  claim every a: Pin {
    every b: Pin {
      if not (inspected.has(a) and inspected.has(b))
          and every fault in faults { not fault.names(a) and not fault.names(b) } {
        are_joined(expected, a, b) == are_joined(measured, a, b)
      }
    }
  } by {
    unnamed_pins_are_as_designed(expected, faults, a, b)
    unnamed_pins_are_as_designed(expected, faults, b, a)
    prove are_joined(expected, a, b) == are_joined(expected, b, a)
    prove are_joined(measured, a, b) == are_joined(measured, b, a)
  }

  prove every part in explained { is_contained(part) and explain(part.faults, part.mismatch) }
  prove every pin: Pin { inspected.has(pin) == (count_with_pin(unclear, pin) > 0) }

  faults_stay_apart(explained, explained.flat_map(part => part.faults))
  prove are_from(faults, explained) and every part in explained { is_left_alone(part, faults) }
  prove every fault in faults {
    any part in parts { fault.is_within(part) }
  }

  prove every a: Pin {
    if not inspected.has(a) { is_accounted_for(a, faults, expected, measured) }
  } by {
    if explained.find_where(part => part.mismatch.has(a)) is some(index) {
      part_is_accounted_for(explained[index], faults, expected, measured, a)
    } else {
      good_pin_is_accounted_for(parts, faults, expected, measured, a)
    }
  }
}
