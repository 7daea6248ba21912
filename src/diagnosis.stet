// Works out what's wrong with a harness from a full test.
import graph
import ./doubts
import ./fault { AtPins, Between, Explained, Fault, Inspection, Mismatch }
import ./misplacement { Moves }
import ./wiring { Group, Wiring }

pub data Diagnosis { faults: List<Fault> = [], inspection: Inspection? = none }

pub spec fn Diagnosis.is_empty(self) -> Bool { @faults.is_empty() and @inspection is none }

pub fn diagnose(expected: Wiring, measured: Wiring) -> Diagnosis {
  var misplaced = List<Explained>(), damaged = List<Explained>(), unclear = List<Mismatch>()
  for mismatch in separate_mismatches(in_order(expected), in_order(measured)) {
    if misplacement.simplest(mismatch) is :one(moves) and has_anchors(mismatch, moves) {
      misplaced.push(Explained { mismatch, faults: misplacement.as_faults(moves) })
    } else if (as_break(mismatch) else as_short(mismatch)) is some(damage) {
      damaged.push(Explained { mismatch, faults: [damage] })
    } else {
      unclear.push(mismatch)
    }
  }

  doubted =
    doubts.about_damage(damaged, combined(unclear), doubts.dead_connectors(expected, measured))
  damage = unless_doubted(damaged, doubted, edit unclear)
  blocked = doubts.about_shifts(misplaced, combined(unclear))
  faults = unless_doubted(misplaced, blocked, edit unclear) + damage

  // What's unclear may have one cause, so one person looks at all of it.
  if unclear.is_empty() { return Diagnosis { faults } }
  Diagnosis { faults, inspection: inspection_of(combined(unclear)) }
}

// Returns the faults of the parts that aren't doubted, and adds the other parts to `unclear`.
fn unless_doubted(
  parts: [Explained],
  doubted: [Bool],
  edit unclear: List<Mismatch>,
) -> List<Fault> {
  var faults = List<Fault>()
  for index, part in parts {
    if doubted[index] { unclear.push(part.mismatch) } else { faults.extend(part.faults) }
  }

  faults
}

// A wire is known by an end that's where it belongs. One that has none could be any wire that has
// the same route.
fn has_anchors(mismatch: Mismatch, moves: Moves) -> Bool {
  out_of_place = Set.of(moves.values())
  mismatch.expected.all(group => group.any(pin => not out_of_place.has(pin)))
}

fn inspection_of(take mismatch: Mismatch) -> Inspection {
  candidates: List<Moves> = match misplacement.simplest(mismatch) {
    :impossible => []
    :one(moves) => [moves]
    :tie(first, second) => [first, second]
  }

  Inspection { mismatch, candidates: candidates.map(moves => misplacement.as_faults(copy moves)) }
}

// Leaves out pins that are alone and sorts the rest, so that the order of a report doesn't matter.
fn in_order(groups: [Group]) -> List<Group> {
  groups.filter(group => group.size >= 2).map(group => group.sorted()).sorted()
}

// Splits the differences into the smallest parts that share no pin.
fn separate_mismatches(expected: [Group], measured: [Group]) -> List<Mismatch> {
  // The measured groups are numbered after the expected ones.
  var overlapping = graph.UnionFind.new()
  homes = wiring.group_indexes(expected)
  for index, group in measured {
    for pin in group {
      if homes.get(pin) is some(home) { _ = overlapping.union(home, expected.size + index) }
    }
  }

  var parts = Map<Size, Mismatch>()
  for index, group in expected {
    parts.get_or_insert(overlapping.find(index), Mismatch {}).expected.push(group)
  }

  for index, group in measured {
    parts.get_or_insert(overlapping.find(expected.size + index), Mismatch {}).measured.push(group)
  }

  parts.values().filter(part => part.expected != part.measured)
}

fn combined(mismatches: [Mismatch]) -> Mismatch {
  Mismatch {
    expected: mismatches.flat_map(mismatch => mismatch.expected),
    measured: mismatches.flat_map(mismatch => mismatch.measured),
  }
}

// A plain wire that's open, or one pin that has come off a splice. If a splice has lost more than
// one, either its branches or the splice itself may have failed, so that isn't recognized here.
fn as_break(mismatch: Mismatch) -> Fault? {
  [group] = mismatch.expected else return none
  match mismatch.measured {
    [] if group.size == 2 => :broken(AtPins { pins: group })
    [rest] if rest.size == group.size - 1 and wiring.without(rest, group).is_empty() =>
      :broken(AtPins { pins: wiring.without(group, rest) })
    else => none
  }
}

// Two whole groups that have become one. With three, there's no telling which touches which.
fn as_short(mismatch: Mismatch) -> Fault? {
  [first, second] = mismatch.expected else return none
  [joined] = mismatch.measured else return none
  if joined == (first + second).sorted() {
    :short(Between { groups: (first, second) })
  } else {
    none
  }
}
