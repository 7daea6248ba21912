// Works out how to fill new connectors, so that the wires that were misplaced in them end up right.
import ./fault { AtPins, Fault }
import ./repair { Action, Move, Retermination }
import ./wiring { Pin }

// The connector whose replacement would mend this fault, which is so for a swap, a cycle or a shift
// that lies wholly in one.
fn connector_for(fault: Fault) -> Text? {
  if fault.kind() != :misplaced { return none }
  pins = fault.pins()
  connector = (try pins.first()).connector
  if pins.all(pin => pin.connector == connector) { connector } else { none }
}

// One for each of the connectors, in their order.
pub fn plan(connectors: [Text], faults: [Fault]) -> List<Retermination> {
  claim result.map(new => new.connector) == connectors

  by_connector = faults.group_by(fault => connector_for(fault))
  connectors.map(connector => mending(connector, by_connector.get(some(connector)) else []))
}

// What the fault still needs once these connectors have been replaced.
pub fn actions_left(fault: Fault, replaced: Set<Text>) -> List<Action> {
  if connector_for(fault) is some(connector) and replaced.has(connector) { return [] }
  repair.actions_for(fault)
}

fn mending(connector: Str, faults: [Fault]) -> Retermination {
  moves = faults.flat_map(fault => moves_for(fault))
  Retermination { connector, moves: moves.sorted_by(move => move.from.number) }
}

// From where each of the fault's misplaced wires is, to where it belongs.
fn moves_for(fault: Fault) -> List<Move> {
  match fault {
    :swap(AtPins { pins }) | :cycle(AtPins { pins }) => to_next_pins(pins + [pins[0]])
    :shift(at) => to_next_pins(at.pins)
    :broken(_) | :short(_) => []
  }
}

fn to_next_pins(pins: [Pin]) -> List<Move> {
  List.filled_by(pins.size - 1, index => Move { from: pins[index], to: pins[index + 1] })
}
