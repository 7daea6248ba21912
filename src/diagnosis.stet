// Works out what's wrong with a harness from a full test.
import graph
import ./fault { AtPins, Between, Fault, Inspection, Mismatch }
import ./wiring { Group, Wiring }

pub data Diagnosis { faults: List<Fault> = [], inspections: List<Inspection> = [] }

pub fn diagnose(expected: Wiring, measured: Wiring) -> Diagnosis {
  var diagnosis = Diagnosis {}, unexplained = List<Mismatch>()
  for mismatch in separate_mismatches(in_order(expected), in_order(measured)) {
    if (as_break(mismatch) else as_short(mismatch)) is some(damage) {
      diagnosis.faults.push(damage)
    } else {
      unexplained.push(mismatch)
    }
  }

  if not unexplained.is_empty() {
    diagnosis.inspections.push(Inspection { mismatch: combined(unexplained) })
  }

  diagnosis
}

// Leaves out pins that are alone and sorts the rest, so that the order of a report doesn't matter.
fn in_order(groups: [Group]) -> List<Group> {
  groups.filter(group => group.size >= 2).map(group => group.sorted()).sorted()
}

// Splits the differences into the smallest parts that share no pin.
fn separate_mismatches(expected: [Group], measured: [Group]) -> List<Mismatch> {
  // The measured groups are numbered after the expected ones.
  var overlapping = graph.UnionFind.new()
  homes = wiring.group_indexes(expected)
  for index, group in measured {
    for pin in group {
      if homes.get(pin) is some(home) { _ = overlapping.union(home, expected.size + index) }
    }
  }

  var parts = Map<Size, Mismatch>()
  for index, group in expected {
    parts.get_or_insert(overlapping.find(index), Mismatch {}).expected.push(group)
  }

  for index, group in measured {
    parts.get_or_insert(overlapping.find(expected.size + index), Mismatch {}).measured.push(group)
  }

  parts.values().filter(part => part.expected != part.measured)
}

fn combined(mismatches: [Mismatch]) -> Mismatch {
  Mismatch {
    expected: mismatches.flat_map(mismatch => mismatch.expected),
    measured: mismatches.flat_map(mismatch => mismatch.measured),
  }
}

// A plain wire that's open, or one pin that has come off a splice. If a splice has lost more than
// one, either its branches or the splice itself may have failed, so that isn't recognized here.
fn as_break(mismatch: Mismatch) -> Fault? {
  [group] = mismatch.expected else return none
  match mismatch.measured {
    [] if group.size == 2 => :broken(AtPins { pins: group })
    [rest] if rest.size == group.size - 1 and wiring.without(rest, group).is_empty() =>
      :broken(AtPins { pins: wiring.without(group, rest) })
    else => none
  }
}

// Two whole groups that have become one. With three, there's no telling which touches which.
fn as_short(mismatch: Mismatch) -> Fault? {
  [first, second] = mismatch.expected else return none
  [joined] = mismatch.measured else return none
  if joined == (first + second).sorted() {
    :short(Between { groups: (first, second) })
  } else {
    none
  }
}
