// Shows that no other misassembly has as few ends out of place as a proposed one.
//
// Each wire gets a price. Taking a measured group to be some wire then costs that price, plus a
// fixed amount for each end that would be out of place. Every misassembly uses each wire once, so
// they all pay the same prices. If the proposal's wire is the one cheapest for every group, any
// other misassembly must therefore have more ends out of place.
part proofs/ties

import ./explanation { Misassembly }
import ./fault { Mismatch }
import ./misplacement { Moves }
import ./wiring { Group, Pin, are_tidy }

// `wires` has the design's group that the moves turn each measured group into.
pub fn are_ruled_out(mismatch: Mismatch, moves: Moves, wires: [Group]) -> Bool {
  spec actual = Misassembly { homes: SpecMap.of(moves), wires }
  proved require mismatch.is_tidy(), actual.gives(mismatch)
  claim if result { actual.has_no_rival(mismatch) }

  choices = choices_for(mismatch.measured, wires)
  prices = propose_prices(choices)
  is_alone = prices.size == wires.size
    and prices.all(price => price >= 0)
    and every own, found in mismatch.measured {
      are_all_needed(moves, found, wires[own])
        and strays_are_told_apart(found, wires[own])
        and choices[own].is_cheapest(own, prices)
    }

  if not is_alone { return false }

  prove every own, found in mismatch.measured { is_favored(found, wires, prices, own) } by {
    cheapest_is_favored(choices[own], found, wires, prices, own)
  }

  prove every own, found in mismatch.measured {
    actual.strays_in(found) == count_outside(found, wires[own])
  } by {
    count_same(found, pin => actual.home(pin) != pin, pin => not wires[own].has(pin))
  }

  proof prices_rule_out_ties(actual, mismatch, prices)
  true
}

// Whether the moves leave alone every pin that's already one of its wire's.
fn are_all_needed(moves: Moves, found: Group, wire: Group) -> Bool {
  claim if result {
    every pin in found { ((moves.get(pin) else pin) == pin) == wire.has(pin) }
  }

  own_pins = Set.of(wire)
  found.all(pin => ((moves.get(pin) else pin) == pin) == own_pins.has(pin))
}

// If two ends of one group have strayed in the same connector, either could be in either pin.
fn strays_are_told_apart(found: Group, wire: Group) -> Bool {
  claim if result { has_one_stray_per_connector(found, wire) }

  connectors = wiring.without(found, wire).map(pin => pin.connector)
  Set.of(connectors).size == connectors.size
}

// How many of a measured group's ends are out of place if it's the proposed wire, and if it's one
// of the `others`, by index. Any wire that isn't listed has another route, or shares no pin with
// it.
type Choice { ends: Size, strays: Size, others: Map<Size, Size> }

fn choices_for(measured: [Group], wires: [Group]) -> List<Choice> {
  proved require are_tidy(wires), wires.size == measured.size
  claim result.size == measured.size
  claim every own, choice in result { choice.describes(measured[own], wires, own) }

  owners = wiring.group_indexes(wires)
  routes = wires.map(wire => connectors_of(wire))
  var choices = List<Choice>()
  for own, found in measured {
    invariant choices.size == own

    choices.push(choice_for(found, own, wires, owners, routes))
  }

  choices
}

fn choice_for(
  found: Group,
  own: Size,
  wires: [Group],
  owners: Map<Pin, Size>,
  routes: [List<Text>],
) -> Choice {
  proved require own < wires.size, routes.size == wires.size
  proved require every index, wire in wires {
    are_connectors_of(routes[index], wire) and every pin in wire { owners.get(pin) == index }
  }

  claim result.describes(found, wires, own)

  var others = Map<Size, Size>()
  for done, pin in found {
    invariant every other: Size {
      if others.get(other) is some(strays) {
        other < wires.size and strays == count_outside(found, wires[other])
      }
    }

    invariant every index in 0..done {
      if owners.get(found[index]) is some(other)
          and other != own
          and other < wires.size
          and routes[other] == routes[own] {
        others.has(other)
      }
    }

    other = owners.get(pin) else continue
    if other != own and not others.has(other) and routes[other] == routes[own] {
      others[other] = count_strays(found, wires[other])
    }
  }

  prove every other, wire in wires {
    if have_same_route(wire, wires[own]) { routes[other] == routes[own] }
  }

  Choice { ends: found.size, strays: count_strays(found, wires[own]), others }
}

fn count_strays(found: Group, wire: Group) -> Size {
  claim result == count_outside(found, wire)

  wiring.without(found, wire).size
}

fn connectors_of(wire: Group) -> List<Text> {
  claim are_connectors_of(result, wire)

  wire.map(pin => pin.connector).sorted()
}

// One end outweighs all of the 1s that `propose_prices` adds to break ties.
fn Choice.is_cheapest(self, own: Size, prices: [Int]) -> Bool {
  claim if result { @beats_all(own, prices) }

  per_end = prices.size
  cost = per_end * @strays + prices[own]
  cost < per_end * @ends and @others.all((other, strays) => cost < per_end * strays + prices[other])
}

// Raises the price of any wire that a group would rather be, as in the Bellman-Ford algorithm. If
// there's a tie then the prices never settle, and fail the check.
fn propose_prices(choices: [Choice]) -> List<Int> {
  var prices = List.filled(choices.size, 0)
  for _ in choices {
    var are_settled = true
    for own, choice in choices {
      for other, strays in choice.others {
        least = prices[own] + choices.size * (choice.strays - strays) + 1
        if prices[other] < least {
          prices[other] = least
          are_settled = false
        }
      }
    }

    if are_settled { break }
  }

  prices
}
