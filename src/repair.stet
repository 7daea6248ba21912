// The things that a worker does to a harness, and which of them mend each fault.
import json { Json }
import ./assembly { are_moves_along, mends }
import ./fault { AtPins, Between, Fault }
import ./roles { Skill }
import ./wiring { Pin }

pub type Action =
  | inspect  // Look at the job's pins, and report what's wrong.
  | pull(AtPin)  // Take the wire out of this pin, and set it aside.
  | move(Move)  // Take the wire out of one pin, and push it into an empty one.
  | insert(AtPin)  // Push the wire that was set aside into this pin.
  | replace(AtPins)  // Take the old wire out wherever it is, and fit a new one at these pins.
  | separate(Between)  // Find where the two groups touch, and insulate them.
  | reterminate(Retermination)  // Cut the connector off, and fill a new one.

pub Action is Json { tag = :member("type") }

pub data AtPin { pin: Pin }
pub data Move { from: Pin, to: Pin }

// The wire from each move's `from` goes into its `to`. Every other wire keeps its pin number, or is
// left out if a move takes that pin.
pub data Retermination { connector: Text, moves: List<Move> }

pub fn Action.skill(self) -> Skill {
  match self {
    :inspect => :inspect
    :pull(_) | :move(_) | :insert(_) => :repin
    :replace(_) => :rewire
    :separate(_) => :insulate
    :reterminate(_) => :crimp
  }
}

// How often this pushes a wire into `pin`. Filling a new connector is a first assembly, and doesn't
// count.
pub spec fn Action.reinsertions_of(self, pin: Pin) -> Int {
  claim result >= 0

  match self {
    :move(move) => if move.to == pin { 1 } else { 0 }
    :insert(at) => if at.pin == pin { 1 } else { 0 }
    :replace(at) => at.pins.count(each => each == pin)
    :inspect | :pull(_) | :separate(_) | :reterminate(_) => 0
  }
}

// The pins that this pushes a wire into.
pub fn Action.reinserted(self) -> List<Pin> {
  claim every pin: Pin { result.count(each => each == pin) == @reinsertions_of(pin) }

  match self {
    :move(move) => [move.to]
    :insert(at) => [at.pin]
    :replace(at) => at.pins
    :inspect | :pull(_) | :separate(_) | :reterminate(_) => []
  }
}

pub spec fn Action.replaces(self, connector: Text) -> Bool {
  self is :reterminate(new) and new.connector == connector
}

// What a pin's count of reinsertions becomes once this is done.
pub spec fn Action.count_after(self, pin: Pin, count: Int) -> Int {
  if @replaces(pin.connector) { 0 } else { count + @reinsertions_of(pin) }
}

pub fn Action.new_connector(self) -> Text? {
  if self is :reterminate(new) { new.connector } else { none }
}

// What mends a fault, in order. No pin is reinserted more than once.
pub fn actions_for(fault: Fault) -> List<Action> {
  claim not result.is_empty() or not fault.is_well_formed()
  claim if fault.is_well_formed() { mends(result, [fault]) }
  claim every action in result { action is not :reterminate(_) }

  match fault {
    :swap(AtPins { pins }) | :cycle(AtPins { pins }) => {
      // With its last wire set aside, a cycle is a shift.
      var actions: List<Action> = [:pull(AtPin { pin: pins[pins.size - 1] })]
      actions.append(move_along(pins))
      actions.push(:insert(AtPin { pin: pins[0] }))
      prove if fault.is_well_formed() { mends(actions, [fault]) } by {
        assembly.cycle_is_mended(fault, pins, actions)
      }

      actions
    }
    :shift(at) => move_along(at.pins)
    :broken(at) => [:replace(at)]
    :short(between) => [:separate(between)]
  }
}

// Moves each wire to the next pin, starting at the empty end so that each move makes room for the
// next.
fn move_along(pins: [Pin]) -> List<Action> {
  claim if pins.size > 0 {
    result.size == pins.size - 1 and are_moves_along(result, pins)
  }

  var actions = List<Action>()
  for index in reverse 1..pins.size {
    actions.push(:move(Move { from: pins[index - 1], to: pins[index] }))
  }

  actions
}
