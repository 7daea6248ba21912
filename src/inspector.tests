// A model of an inspector, who ignores the hints and reports what's really wrong with a harness.
import ./board { Board }
import ./fault { AtPins, Between, Fault, Mismatch }
import ./wiring { Pin }

// The damage is listed first, which isn't the order to repair it in.
pub fn findings(physical: Board, inspected: Mismatch) -> List<Fault> {
  ends = inspected.expected.flat_map(group => group)
  in_view = Set.of(ends + inspected.measured.flat_map(group => group)).keys()
  var faults = List<Fault>()
  for defect in physical.damage {
    if defect is :touch(first, second) and (first + second).all(pin => in_view.has(pin)) {
      faults.push(:short(Between { groups: (first, second) }))
    }
  }

  // Findings can't name a wire from outside the inspection, so one of those takes new wiring.
  strays = physical.strays()
  if strays.any((place, end) => in_view.has(place) and not ends.has(end)) {
    return faults + inspected.expected.map(pins => Fault.broken(AtPins { pins }))
  }

  for group in inspected.expected {
    lost = group.filter(end => {
      physical.damage.has(:open(end)) or not in_view.any(pin => physical.places.get(end) == pin)
    })

    if lost.is_empty() { continue }
    faults.push(:broken(AtPins { pins: if group.size == 2 { copy group } else { lost } }))
  }

  faults + in_view.filter_map(pin => chain_from(pin, strays, in_view))
}

// The misplaced wires that lead on from this pin, if it's the first of a shift or the least of a
// cycle.
fn chain_from(start: Pin, strays: Map<Pin, Pin>, in_view: [Pin]) -> Fault? {
  var pins: List<Pin> = [start]
  while strays.get(pins[pins.size - 1]) is some(home) {
    if home == start {
      if pins.min() != start { return none }
      return if pins.size == 2 { :swap(AtPins { pins }) } else { :cycle(AtPins { pins }) }
    }

    pins.push(home)
  }

  is_first = not in_view.any(pin => strays.get(pin) == start)
  if is_first and pins.size >= 2 { :shift(AtPins { pins }) } else { none }
}
