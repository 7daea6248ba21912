// Works out how to fill new connectors, so that the wires that were misplaced in them end up right.
part proofs/retermination

import ./assembly { are_moves_for, mends }
import ./fault { AtPins, Fault, are_adjacent, are_untangled, are_workable }
import ./repair { Action, Move, Retermination }
import ./wiring { Pin }

// Whether this is a swap, a cycle or a shift that lies wholly in the connector.
spec fn lies_in(fault: Fault, connector: Text) -> Bool {
  fault is :swap(at) | :cycle(at) | :shift(at)
    and at.pins.first()?.connector == connector
    and every pin in at.pins { pin.connector == connector }
}

spec fn lies_in_one_of(fault: Fault, connectors: [Text]) -> Bool {
  any connector in connectors { lies_in(fault, connector) }
}

// Whether it has just the moves of the faults that lie in its connector.
pub spec fn has_moves_for(new: Retermination, faults: [Fault]) -> Bool {
  every move: Move {
    new.moves.has(move) == any fault in faults {
      lies_in(fault, new.connector) and fault.misplaces(move.from, move.to)
    }
  }
}

// The connector whose replacement would mend this fault.
fn connector_for(fault: Fault) -> Text? {
  claim every connector: Text { (result == connector) == lies_in(fault, connector) }

  if fault.kind() != :misplaced { return none }
  pins = fault.pins()
  connector = (try pins.first()).connector
  if pins.all(pin => pin.connector == connector) { connector } else { none }
}

// One for each of the connectors, in their order.
pub fn plan(connectors: [Text], faults: [Fault]) -> List<Retermination> {
  claim result.map(new => new.connector) == connectors
  claim every new in result { has_moves_for(new, faults) }

  by_connector = faults.group_by(fault => connector_for(fault))
  prove every connector in connectors {
    every fault: Fault {
      (by_connector.get(some(connector)) is some(own) and own.has(fault))
        == (faults.has(fault) and lies_in(fault, connector))
    }
  }

  connectors.map(connector => mending(connector, by_connector.get(some(connector)) else []))
}

// What the fault still needs once these connectors have been replaced.
pub fn actions_left(fault: Fault, replaced: Set<Text>) -> List<Action> {
  claim every action in result { action is not :reterminate(_) }
  claim if any connector in replaced { lies_in(fault, connector) } {
    result.is_empty()
  } else if fault.is_well_formed() {
    mends(result, [fault])
  }

  if connector_for(fault) is some(connector) and replaced.has(connector) { return [] }
  repair.actions_for(fault)
}

fn mending(connector: Str, faults: [Fault]) -> Retermination {
  claim result.connector == connector and are_moves_for(result.moves, faults)

  moves = faults.flat_map(fault => moves_for(fault))
  Retermination { connector, moves: moves.sorted_by(move => move.from.number) }
}

// From where each of the fault's misplaced wires is, to where it belongs.
fn moves_for(fault: Fault) -> List<Move> {
  claim every move: Move { result.has(move) == fault.misplaces(move.from, move.to) }

  match fault {
    :swap(AtPins { pins }) | :cycle(AtPins { pins }) => to_next_pins(pins + [pins[0]])
    :shift(at) => to_next_pins(at.pins)
    :broken(_) | :short(_) => []
  }
}

fn to_next_pins(pins: [Pin]) -> List<Move> {
  claim every move: Move { result.has(move) == are_adjacent(pins, move.from, move.to) }

  List.filled_by(pins.size - 1, index => Move { from: pins[index], to: pins[index + 1] })
}
