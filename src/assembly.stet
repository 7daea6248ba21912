// What steps do to a physical harness, and what it means for them to mend it. Only claims use this.
part proofs/assembly

import ./fault { Between, Fault, are_untangled, can_follow, is_named }
import ./repair { Action, Move, Retermination }
import ./wiring { Pin }

// A wire end is named by the pin that it belongs in.
pub spec data Assembly {
  ends: SpecMap<Pin, Pin>,  // the end that's in each pin, unless the pin is empty
  in_hand: Pin?,            // the end that's been set aside
  broken: SpecSet<Pin>,
  shorts: SpecSet<Between>,
}

// This is none if a worker can't do it: a wire that it takes isn't there, a pin that it fills has
// another wire, or it sets a second wire aside.
pub spec fn Assembly.after(self, action: Action) -> Assembly? {
  match action {
    :inspect => self
    :pull(at) => {
      end = try @ends.get(at.pin)
      if @in_hand is not none { return none }
      Assembly { ..self, ends: @ends.without(at.pin), in_hand: end }
    }
    :move(move) => {
      end = try @ends.get(move.from)
      if @ends.has(move.to) { return none }
      Assembly { ..self, ends: @ends.without(move.from).with_entry(move.to, end) }
    }
    :insert(at) => {
      end = try @in_hand
      if @ends.has(at.pin) { return none }
      Assembly { ..self, ends: @ends.with_entry(at.pin, end), in_hand: none }
    }
    :replace(at) => {
      if any pin in at.pins { @has_stray(pin) } { return none }
      @with_new_wires(at.pins)
    }
    :separate(between) => Assembly { ..self, shorts: @shorts.without(between) }
    :reterminate(new) => if @can_fill(new.moves) { @refilled(new.moves) } else { none }
  }
}

pub spec fn Assembly.after_all(self, actions: [Action]) -> Assembly? {
  last = actions.last() else return self
  (try @after_all(actions[..actions.size - 1])).after(last)
}

spec fn Assembly.has_stray(self, pin: Pin) -> Bool { @ends.get(pin) is some(end) and end != pin }

spec fn Assembly.with_new_wires(self, pins: [Pin]) -> Assembly {
  claim result.in_hand == @in_hand and identical(result.shorts, @shorts)
  claim every pin: Pin {
    result.ends.get(pin) == (if pins.has(pin) { some(pin) } else { @ends.get(pin) })
  }

  claim every pin: Pin {
    result.broken.has(pin) == (@broken.has(pin) and not pins.has(pin))
  }

  last = pins.last() else return self
  rest = @with_new_wires(pins[..pins.size - 1])
  Assembly { ..rest, ends: rest.ends.with_entry(last, last), broken: rest.broken.without(last) }
}

// Whether each move has a wire to take, and no two disagree about a wire or a pin.
spec fn Assembly.can_fill(self, moves: [Move]) -> Bool {
  every move in moves {
    @ends.has(move.from)
      and every other in moves { (move.from == other.from) == (move.to == other.to) }
  }
}

// The moves are made all at once, so each takes the wire that its pin had in the old connector.
spec fn Assembly.refilled(self, moves: [Move]) -> Assembly {
  unmoved = @ends.filter((pin, _) => not moves.any(move => move.from == pin))
  Assembly { ..self, ends: unmoved.union(@moved_ends(moves)) }
}

spec fn Assembly.moved_ends(self, moves: [Move]) -> SpecMap<Pin, Pin> {
  claim every pin: Pin {
    if result.has(pin) {
      any move in moves { move.to == pin and @ends.get(move.from) == result.get(pin) }
    }
  }

  claim every move in moves {
    if @ends.has(move.from) { result.has(move.to) }
  }

  last = moves.last() else return SpecMap()
  earlier = @moved_ends(moves[..moves.size - 1])
  if @ends.get(last.from) is some(end) { earlier.with_entry(last.to, end) } else { earlier }
}

// Whether each of these pins but the last has the wire that belongs in the next.
pub spec fn Assembly.has_chain(self, pins: [Pin]) -> Bool {
  every index in 1..pins.size { @ends.get(pins[index - 1]) == pins[index] }
}

// Whether the wires are where this fault says that they are.
spec fn Assembly.agrees_with(self, fault: Fault) -> Bool {
  match fault {
    :swap(at) | :cycle(at) =>
      @has_chain(at.pins) and at.pins.last() is some(last) and @ends.get(last) == at.pins[0]
    :shift(at) => @has_chain(at.pins) and at.pins.last() is some(last) and not @ends.has(last)
    :broken(_) | :short(_) => true
  }
}

pub spec fn are_moves_for(moves: [Move], faults: [Fault]) -> Bool {
  every move: Move {
    moves.has(move) == any fault in faults { fault.misplaces(move.from, move.to) }
  }
}

// Whether the faults are as diagnosed. Anything else may be wrong too, except that a broken wire's
// pins have no other wire in them that the faults don't mention.
spec fn Assembly.has_faults(self, faults: [Fault]) -> Bool {
  @in_hand is none and (every fault in faults { @agrees_with(fault) }) and every pin: Pin {
    if is_named(faults, :broken, pin) and @has_stray(pin) { is_named(faults, :misplaced, pin) }
  }
}

// Whether one of the faults calls for this pin's own wire to be put into it.
spec fn is_refitted(faults: [Fault], pin: Pin) -> Bool {
  any fault in faults {
    match fault {
      :swap(at) | :cycle(at) | :broken(at) => at.pins.has(pin)
      :shift(at) => at.pins.has(pin) and pin != at.pins[0]
      :short(_) => false
    }
  }
}

// Whether just these faults are gone: their wires are in their own pins, whole and insulated, the
// first pin of a shift is empty, and nothing else has changed.
spec fn are_mended(faults: [Fault], before: Assembly, after: Assembly) -> Bool {
  after.in_hand is none
    and (every pin: Pin {
      if is_refitted(faults, pin) {
        after.ends.get(pin) == pin
      } else if is_named(faults, :misplaced, pin) {
        after.ends.get(pin) is none
      } else {
        after.ends.get(pin) == before.ends.get(pin)
      }
    })
    and (every end: Pin {
      after.broken.has(end) == (before.broken.has(end) and not is_named(faults, :broken, end))
    })
    and every short: Between {
      after.shorts.has(short) == (before.shorts.has(short) and not faults.has(:short(short)))
    }
}

// Whether, on any harness that has these faults, each action can be done in turn, and they mend it.
pub spec fn mends(actions: [Action], faults: [Fault]) -> Bool {
  opaque
  every before: Assembly {
    if before.has_faults(faults) {
      before.after_all(actions) is some(after) and are_mended(faults, before, after)
    }
  }
}
