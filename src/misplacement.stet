// Explains a mismatch by wires that are in the wrong pins of the right connectors.
//
// Such a wire still reaches the same connectors, so each measured group has to be one of the
// expected groups that has the same route. Choosing which is an assignment problem, whose cost is
// the number of wire ends that are out of place.
import graph
import ./fault { AtPins, Fault, Mismatch }
import ./wiring { Group, Pin }

// For each pin that has a misplaced wire, the pin where that wire belongs.
pub type Moves = Map<Pin, Pin>

// The explanations that have the fewest wire ends out of place. `tie` has two of them.
pub type Simplest = impossible | one(Moves) | tie(Moves, Moves)

// Each group's pins have to be sorted.
pub fn simplest(mismatch: Mismatch) -> Simplest {
  if mismatch.expected.size != mismatch.measured.size { return :impossible }

  // `second` differs from `first` wherever that costs nothing, so they're equal only if there's no
  // tie.
  var first = Moves(), second = Moves()
  measured_by_route = mismatch.measured.group_by(group => route(group))
  for connectors, expected in mismatch.expected.group_by(group => route(group)) {
    measured = measured_by_route.get(connectors) else return :impossible
    if measured.size != expected.size { return :impossible }

    best = cheapest_pairing(expected, measured, avoiding: [])
    rival = cheapest_pairing(expected, measured, avoiding: best)
    for index, group in expected {
      add_moves(edit first, found: measured[best[index]], wanted: group)

      // If two of a group's own wires have strayed in one connector, either could be in either pin.
      other_way_round = group.sorted_by(pin => (pin.connector[..], -pin.number))
      add_moves(edit second, found: measured[rival[index]], wanted: other_way_round)
    }
  }

  if first == second { :one(first) } else { :tie(first, second) }
}

// The connector of each pin of a sorted group.
pub fn route(group: Group) -> List<Text> { group.map(pin => pin.connector) }

// For each expected group, the index of the measured group that it has become. Of the pairings that
// leave the fewest ends out of place, this is one that has the least in common with `avoiding`.
fn cheapest_pairing(expected: [Group], measured: [Group], avoiding: [Int]) -> List<Int> {
  require expected.size == measured.size

  count = expected.size
  cost_of_end = count + 1  // One end outweighs all of the penalties for `avoiding`.
  found_in = wiring.group_indexes(measured)
  var costs = List<u32>()
  for index, group in expected {
    var row = List.filled(count, group.size * cost_of_end)
    for pin in group {
      if found_in.get(pin) is some(column) { row[column] -= cost_of_end }
    }

    if avoiding.get(index) is some(column) { row[column] += 1 }
    costs.append(row.map(cost => u32(cost)))
  }

  graph.min_cost_assignment(count, count, costs)
    .map(column => Int(column else panic("every row of a square has a column")))
}

// Both groups list their pins in the same order of connectors, so each wire stays in its connector.
fn add_moves(edit moves: Moves, found: Group, wanted: Group) {
  homes = wiring.without(wanted, found)
  for index, stray in wiring.without(found, wanted) { moves[stray] = homes[index] }
}

// Sorts the moves into shifts, swaps and cycles.
pub fn as_faults(take moves: Moves) -> List<Fault> {
  // A shift has to be followed from its first pin, which no misplaced wire belongs in.
  strays = moves.keys().sorted()
  starts = wiring.without(strays, moves.values()) + strays

  var faults = List<Fault>()
  for start in starts {
    var pins = List<Pin>(), pin = start
    while moves.swap_remove(pin) is some(home) {
      pins.push(pin)
      pin = home
    }

    if pins.is_empty() { continue }  // An earlier fault took in this pin.
    faults.push(
      if pin != start {
        :shift(AtPins { pins: pins + [pin] })
      } else if pins.size == 2 {
        :swap(AtPins { pins })
      } else {
        :cycle(AtPins { pins })
      }
    )
  }

  faults
}
