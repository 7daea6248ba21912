// Works out what's wrong with a harness from a full test.
import ./certainty
import ./damage
import ./doubts
import ./fault { Explained, Fault, Inspection, Mismatch }
import ./mismatches
import ./misplacement { Moves }
import ./wiring { Wiring }

pub data Diagnosis { faults: List<Fault> = [], inspection: Inspection? = none }

pub spec fn Diagnosis.is_empty(self) -> Bool { @faults.is_empty() and @inspection is none }

pub fn diagnose(expected: Wiring, measured: Wiring) -> Diagnosis {
  var misplaced = List<Explained>(), damaged = List<Explained>(), unclear = List<Mismatch>()
  for mismatch in mismatches.separate(expected, measured) {
    if as_misplacement(mismatch) is some(faults) {
      misplaced.push(Explained { mismatch, faults })
    } else if damage.recognize(mismatch) is some(fault) {
      damaged.push(Explained { mismatch, faults: [fault] })
    } else {
      unclear.push(mismatch)
    }
  }

  doubted =
    doubts.about_damage(damaged, combined(unclear), doubts.dead_connectors(expected, measured))
  breaks_and_shorts = unless_doubted(damaged, doubted, edit unclear)
  blocked = doubts.about_shifts(misplaced, combined(unclear))
  faults = unless_doubted(misplaced, blocked, edit unclear) + breaks_and_shorts

  // What's unclear may have one cause, so one person looks at all of it.
  if unclear.is_empty() { return Diagnosis { faults } }
  Diagnosis { faults, inspection: inspection_of(combined(unclear)) }
}

// Returns the faults of the parts that aren't doubted, and adds the other parts to `unclear`.
fn unless_doubted(
  parts: [Explained],
  doubted: [Bool],
  edit unclear: List<Mismatch>,
) -> List<Fault> {
  var faults = List<Fault>()
  for index, part in parts {
    if doubted[index] { unclear.push(part.mismatch) } else { faults.extend(part.faults) }
  }

  faults
}

fn as_misplacement(mismatch: Mismatch) -> List<Fault>? {
  proved require mismatch.is_tidy()
  claim if result is some(named) { certainty.are_certain(named, mismatch) }

  :one(moves) = misplacement.simplest(mismatch) else return none
  if not has_anchors(mismatch, moves) { return none }

  faults = misplacement.as_faults(moves)
  if certainty.confirms(faults, mismatch) { faults } else { none }
}

// A wire is known by an end that's where it belongs. One that has none could be any wire that has
// the same route.
fn has_anchors(mismatch: Mismatch, moves: Moves) -> Bool {
  out_of_place = Set.of(moves.values())
  mismatch.expected.all(group => group.any(pin => not out_of_place.has(pin)))
}

fn inspection_of(take mismatch: Mismatch) -> Inspection {
  candidates: List<Moves> = match misplacement.simplest(mismatch) {
    :impossible => []
    :one(moves) => [moves]
    :tie(first, second) => [first, second]
  }

  Inspection { mismatch, candidates: candidates.map(moves => misplacement.as_faults(copy moves)) }
}

fn combined(parts: [Mismatch]) -> Mismatch {
  Mismatch {
    expected: parts.flat_map(part => part.expected),
    measured: parts.flat_map(part => part.measured),
  }
}
