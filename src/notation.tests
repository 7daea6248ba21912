// A short way for tests to write pins and groups, as in "A.1 B.1, A.2 B.2".
import ./design { Design }
import ./fault { AtPins, Between }
import ./repair { Action }
import ./report { Full, Partial, Report }
import ./wiring { Name, Pin, PinNumber, Wiring }

pub fn pin(text: Str) -> Pin { Pin.read(text) else panic("that isn't a pin") }

pub fn pins(text: Str) -> List<Pin> { text.words().map(word => pin(word)) }

pub fn groups(text: Str) -> Wiring {
  text.split(',').map(part => pins(part)).filter(group => not group.is_empty())
}

// A design whose connectors are all alike.
pub fn design_of(wired: Wiring, reinsertion_limit: Size = 2) -> Design {
  connectors = Map.of(wiring.pins_in(wired), end => (Name(end.connector), PinNumber(9)))
  Design { connectors, groups: wired, reinsertion_limit }
}

// The same design, in which each of these connectors may be replaced.
pub fn replaceable(intended: Design, connectors: Str, times: Size = 1) -> Design {
  Design {
    ..intended,
    replacement_limits: Map.of(connectors.words().list(), name => (Name(name), times)),
  }
}

pub fn at(text: Str) -> AtPins { AtPins { pins: pins(text) } }

pub fn between(first: Str, second: Str) -> Between {
  Between { groups: (pins(first), pins(second)) }
}

pub fn full(measured: Str) -> Report { :full(Full { groups: groups(measured) }) }

pub fn partial(probed: Str, measured: Str) -> Report {
  :partial(Partial { probed: pins(probed), groups: groups(measured) })
}

pub fn in_brief(action: Action) -> Text {
  match action {
    :inspect => "inspect"
    :pull(_) => "pull"
    :move(_) => "move"
    :insert(_) => "insert"
    :separate(_) => "separate"
    :replace(wire) => "replace" + wire.pins.map(end => " {end}").join("")
    :reterminate(new) =>
      "reterminate {new.connector}" + new.moves.map(move => " {move.from}>{move.to}").join("")
  }
}
