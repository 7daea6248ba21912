// Works out what's wrong with a harness from a full test.
import ./doubts
import ./fault { AtPins, Between, Explained, Fault, Inspection, Mismatch }
import ./mismatches
import ./misplacement { Moves }
import ./wiring { Wiring }

pub data Diagnosis { faults: List<Fault> = [], inspection: Inspection? = none }

pub spec fn Diagnosis.is_empty(self) -> Bool { @faults.is_empty() and @inspection is none }

pub fn diagnose(expected: Wiring, measured: Wiring) -> Diagnosis {
  var misplaced = List<Explained>(), damaged = List<Explained>(), unclear = List<Mismatch>()
  for mismatch in mismatches.separate(expected, measured) {
    if misplacement.simplest(mismatch) is :one(moves) and has_anchors(mismatch, moves) {
      misplaced.push(Explained { mismatch, faults: misplacement.as_faults(moves) })
    } else if (as_break(mismatch) else as_short(mismatch)) is some(damage) {
      damaged.push(Explained { mismatch, faults: [damage] })
    } else {
      unclear.push(mismatch)
    }
  }

  doubted =
    doubts.about_damage(damaged, combined(unclear), doubts.dead_connectors(expected, measured))
  damage = unless_doubted(damaged, doubted, edit unclear)
  blocked = doubts.about_shifts(misplaced, combined(unclear))
  faults = unless_doubted(misplaced, blocked, edit unclear) + damage

  // What's unclear may have one cause, so one person looks at all of it.
  if unclear.is_empty() { return Diagnosis { faults } }
  Diagnosis { faults, inspection: inspection_of(combined(unclear)) }
}

// Returns the faults of the parts that aren't doubted, and adds the other parts to `unclear`.
fn unless_doubted(
  parts: [Explained],
  doubted: [Bool],
  edit unclear: List<Mismatch>,
) -> List<Fault> {
  var faults = List<Fault>()
  for index, part in parts {
    if doubted[index] { unclear.push(part.mismatch) } else { faults.extend(part.faults) }
  }

  faults
}

// A wire is known by an end that's where it belongs. One that has none could be any wire that has
// the same route.
fn has_anchors(mismatch: Mismatch, moves: Moves) -> Bool {
  out_of_place = Set.of(moves.values())
  mismatch.expected.all(group => group.any(pin => not out_of_place.has(pin)))
}

fn inspection_of(take mismatch: Mismatch) -> Inspection {
  candidates: List<Moves> = match misplacement.simplest(mismatch) {
    :impossible => []
    :one(moves) => [moves]
    :tie(first, second) => [first, second]
  }

  Inspection { mismatch, candidates: candidates.map(moves => misplacement.as_faults(copy moves)) }
}

fn combined(parts: [Mismatch]) -> Mismatch {
  Mismatch {
    expected: parts.flat_map(part => part.expected),
    measured: parts.flat_map(part => part.measured),
  }
}

// A plain wire that's open, or one pin that has come off a splice. If a splice has lost more than
// one, either its branches or the splice itself may have failed, so that isn't recognized here.
fn as_break(mismatch: Mismatch) -> Fault? {
  [group] = mismatch.expected else return none
  match mismatch.measured {
    [] if group.size == 2 => :broken(AtPins { pins: group })
    [rest] if rest.size == group.size - 1 and wiring.without(rest, group).is_empty() =>
      :broken(AtPins { pins: wiring.without(group, rest) })
    else => none
  }
}

// Two whole groups that have become one. With three, there's no telling which touches which.
fn as_short(mismatch: Mismatch) -> Fault? {
  [first, second] = mismatch.expected else return none
  [joined] = mismatch.measured else return none
  if joined == (first + second).sorted() {
    :short(Between { groups: (first, second) })
  } else {
    none
  }
}
