// Checks the swaps, cycles and shifts that `misplacement` proposes. Its search isn't proved, so the
// claims rest on this check, which uses none of its code.
part proofs/certainty

import ./explanation { Misassembly, are_moves_of, are_only_misplacement, explain, reaches }
import ./fault { Fault, Mismatch, are_apart, is_named, share_no_pin }
import ./misplacement { Moves }
import ./mismatches
import ./ties
import ./wiring { Group, Pin, are_joined, has_pin }

pub spec fn are_certain(faults: [Fault], mismatch: Mismatch) -> Bool {
  are_apart(faults)
    and (every fault in faults { fault.is_well_formed() and fault.is_within(mismatch) })
    and explain(faults, mismatch)
    and are_only_misplacement(faults, mismatch)
}

pub fn confirms(faults: [Fault], mismatch: Mismatch) -> Bool {
  proved require mismatch.is_tidy()
  claim if result { are_certain(faults, mismatch) }

  moves = moves_of(faults) else return false
  wires = wires_after(moves, mismatch) else return false
  spec actual = Misassembly { homes: SpecMap.of(moves), wires }
  proof moves_explain(faults, actual, mismatch)
  ties.are_ruled_out(mismatch, moves, wires)
}

// This is none unless the faults are swaps, cycles and shifts that share no pin.
fn moves_of(faults: [Fault]) -> Moves? {
  claim if result is some(found) {
    are_chains(faults) and are_moves_of(SpecMap.of(found), faults)
  }

  are_all_chains = faults.all(fault => fault.kind() == :misplaced and fault.pins().size >= 2)
  if not are_all_chains or not share_no_pin(faults) { return none }

  proof homes_are_unique(faults)
  pairs = faults.flat_map(fault => links_of(fault))
  prove every place: Pin {
    every home: Pin {
      pairs.has((place, home)) == any fault in faults { fault.misplaces(place, home) }
    }
  }

  spec links = pairs
  moves = Map.of_pairs(pairs)
  prove every link in links {
    moves.get(link.0) is some(home) and links.has((link.0, home))
  }

  moves
}

// Each pin that has a misplaced wire, and the pin where that wire belongs.
fn links_of(fault: Fault) -> List<(Pin, Pin)> {
  claim every place: Pin {
    every home: Pin { result.has((place, home)) == fault.misplaces(place, home) }
  }

  :swap(at) | :cycle(at) | :shift(at) = fault else return []
  var links = List<(Pin, Pin)>()
  for index in 1..at.pins.size { links.push((at.pins[index - 1], at.pins[index])) }

  if fault is not :shift(_) and at.pins.last() is some(last) { links.push((last, at.pins[0])) }
  links
}

// The group that the moves turn each measured group into. This is none unless those are the
// design's groups, and each move takes a connected wire to a pin of the same connector.
fn wires_after(moves: Moves, mismatch: Mismatch) -> List<Group>? {
  claim if result is some(turned) {
    Misassembly { homes: SpecMap.of(moves), wires: turned }.gives(mismatch) and every place: Pin {
      if moves.has(place) { has_pin(mismatch.measured, place) }
    }
  }

  connected = Set.of(wiring.pins_in(mismatch.measured))
  if not moves.all((place, home) => connected.has(place) and place.connector == home.connector) {
    return none
  }

  wires = mismatch.measured.map(found => wire_after(moves, found))
  spec actual = Misassembly { homes: SpecMap.of(moves), wires }
  prove every index, found in mismatch.measured { actual.turns_into(found, wires[index]) } by {
    prove identical(found.map(pin => actual.home(pin)), found.map(pin => moves.get(pin) else pin))
  }

  if wires.sorted() == mismatch.expected.sorted() { wires } else { none }
}

fn wire_after(moves: Moves, found: Group) -> Group {
  claim is_permutation(found.map(pin => moves.get(pin) else pin), result)

  found.map(pin => moves.get(pin) else pin).sorted()
}
