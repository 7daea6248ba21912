// Why prices that pass the check rule out every other misassembly.
part of ties

spec fn count_outside(found: [Pin], wire: [Pin]) -> Int { found.count(pin => not wire.has(pin)) }

spec fn has_one_stray_per_connector(found: [Pin], wire: [Pin]) -> Bool {
  every a in found {
    every b in found {
      wire.has(a) or wire.has(b) or a.connector != b.connector or a == b
    }
  }
}

spec fn route_of(pins: [Pin]) -> [Text] { pins.map(pin => pin.connector) }

spec fn have_same_route(first: [Pin], second: [Pin]) -> Bool {
  is_permutation(route_of(first), route_of(second))
}

spec fn are_connectors_of(connectors: [Text], wire: [Pin]) -> Bool {
  is_permutation(connectors, route_of(wire)) and connectors.sorted((a, b) => a < b)
}

spec fn Choice.describes(self, found: [Pin], wires: [Group], own: Int) -> Bool {
  0 <= own < wires.size
    and @ends == found.size
    and @strays == count_outside(found, wires[own])
    and every other: Size {
      if other < wires.size
          and other != own
          and have_same_route(wires[other], wires[own])
          and any pin in found { wires[other].has(pin) } {
        @others.get(other) is some(strays) and strays == count_outside(found, wires[other])
      }
    }
}

// ## One measured group

pub proof fn ends_correspond(actual: Misassembly, found: [Pin], wire: [Pin]) {
  require actual.turns_into(found, wire)
  claim every pin in found { wire.has(actual.home(pin)) }
  claim every home in wire {
    any pin in found { actual.home(pin) == home }
  }

  claim if wire.all_distinct(pin => pin) { found.all_distinct(pin => actual.home(pin)) }
}

proof fn route_is_kept(actual: Misassembly, found: [Pin], wire: [Pin]) {
  require actual.turns_into(found, wire)
  claim have_same_route(found, wire)

  homes = found.map(pin => actual.home(pin))
  permutation_map(homes, wire, pin => pin.connector)
  prove identical(route_of(homes), route_of(found))
}

// A pin that isn't the wire's has a stray end. If there are no more strays, the rest are at home.
proof fn fewest_strays(actual: Misassembly, found: [Pin], wire: [Pin]) {
  require every pin in found { wire.has(actual.home(pin)) }
  claim actual.strays_in(found) >= count_outside(found, wire)
  claim if actual.strays_in(found) == count_outside(found, wire) {
    every pin in found { wire.has(pin) == (actual.home(pin) == pin) }
  }

  if found.size > 0 { fewest_strays(actual, found[..found.size - 1], wire) }
}

proof fn one_way_to_be_a_wire(actual: Misassembly, rival: Misassembly, found: [Pin], wire: [Pin]) {
  require actual.turns_into(found, wire), rival.turns_into(found, wire)
  require wire.all_distinct(pin => pin), has_one_stray_per_connector(found, wire)
  require actual.strays_in(found) == count_outside(found, wire)
  claim if rival.strays_in(found) == actual.strays_in(found) { actual.agrees_on(rival, found) }

  ends_correspond(actual, found, wire)
  ends_correspond(rival, found, wire)
}

spec fn price_of(wire: Group, wires: [Group], prices: [Int]) -> Int {
  prices.get(wires.find_where(other => other == wire) else -1) else 0
}

proof fn price_is_found(wires: [Group], prices: [Int], index: Int) {
  require are_tidy(wires), prices.size == wires.size, 0 <= index < wires.size
  claim price_of(wires[index], wires, prices) == prices[index]
}

// How much more the rival pays for one measured group.
spec fn excess(
  actual: Misassembly,
  rival: Misassembly,
  measured: [Group],
  prices: [Int],
  own: Int,
) -> Int {
  found = measured.get(own) else return 0
  wire = actual.wires.get(own) else return 0
  other = rival.wires.get(own) else return 0
  prices.size * (rival.strays_in(found) - actual.strays_in(found))
    + price_of(other, actual.wires, prices)
    - price_of(wire, actual.wires, prices)
}

spec fn is_favored(found: [Pin], wires: [Group], prices: [Int], own: Int) -> Bool {
  0 <= own < wires.size
    and prices.size == wires.size
    and has_one_stray_per_connector(found, wires[own])
    and every other, wire in wires {
      if other != own and have_same_route(wire, wires[own]) {
        prices.size * count_outside(found, wires[own]) + prices[own]
          < prices.size * count_outside(found, wire) + prices[other]
      }
    }
}

spec fn Choice.beats_all(self, own: Int, prices: [Int]) -> Bool {
  price = prices.get(own) else return false
  cost = prices.size * @strays + price
  cost < prices.size * @ends and every other, strays in @others {
    other < prices.size and cost < prices.size * strays + prices[other]
  }
}

proof fn cheapest_is_favored(
  choice: Choice,
  found: [Pin],
  wires: [Group],
  prices: [Int],
  own: Int,
) {
  require choice.describes(found, wires, own), choice.beats_all(own, prices), wires.size <= 1 << 48
  require prices.size == wires.size, every price in prices { price >= 0 }
  require has_one_stray_per_connector(found, wires[own])
  claim is_favored(found, wires, prices, own)
}

spec fn pays_more_or_agrees(
  actual: Misassembly,
  rival: Misassembly,
  measured: [Group],
  prices: [Int],
  own: Int,
) -> Bool {
  more = excess(actual, rival, measured, prices, own)
  more > 0 or (more == 0 and measured.get(own) is some(found) and actual.agrees_on(rival, found))
}

proof fn rival_pays_more(
  actual: Misassembly,
  rival: Misassembly,
  mismatch: Mismatch,
  prices: [Int],
  own: Int,
) {
  require actual.gives(mismatch), rival.gives(mismatch), are_tidy(actual.wires)
  require 0 <= own < actual.wires.size,
    is_favored(mismatch.measured[own], actual.wires, prices, own)
  require actual.strays_in(mismatch.measured[own])
    == count_outside(mismatch.measured[own], actual.wires[own])
  claim pays_more_or_agrees(actual, rival, mismatch.measured, prices, own)

  (found, wires) = (mismatch.measured[own], actual.wires)
  prove wires.has(rival.wires[own])
  other = wires.find_where(wire => wire == rival.wires[own]) else return
  price_is_found(wires, prices, own)
  price_is_found(wires, prices, other)
  ends_correspond(rival, found, wires[other])
  fewest_strays(rival, found, wires[other])
  if other == own {
    one_way_to_be_a_wire(actual, rival, found, wires[own])
  } else {
    route_is_kept(actual, found, wires[own])
    route_is_kept(rival, found, wires[other])
    prove have_same_route(wires[other], wires[own])
  }
}

// ## All of the groups

// How much more the rival pays for the first `count` groups.
spec fn total_excess(
  actual: Misassembly,
  rival: Misassembly,
  measured: [Group],
  prices: [Int],
  count: Int,
) -> Int {
  require 0 <= count <= measured.size, count <= actual.wires.size, count <= rival.wires.size

  prices.size * (rival.stray_count(measured[..count]) - actual.stray_count(measured[..count]))
    + rival.wires[..count].sum(wire => price_of(wire, actual.wires, prices))
    - actual.wires[..count].sum(wire => price_of(wire, actual.wires, prices))
}

proof fn excess_adds_up(
  actual: Misassembly,
  rival: Misassembly,
  measured: [Group],
  prices: [Int],
  count: Int,
) {
  require 0 <= count <= measured.size, count <= actual.wires.size, count <= rival.wires.size
  require every own in 0..count { pays_more_or_agrees(actual, rival, measured, prices, own) }
  claim total_excess(actual, rival, measured, prices, count) >= 0
  claim if total_excess(actual, rival, measured, prices, count) == 0 {
    every own in 0..count { actual.agrees_on(rival, measured[own]) }
  }

  if count > 0 {
    excess_adds_up(actual, rival, measured, prices, count - 1)
    prove total_excess(actual, rival, measured, prices, count)
      == total_excess(actual, rival, measured, prices, count - 1)
        + excess(actual, rival, measured, prices, count - 1)
  }
}

proof fn prices_rule_out_ties(actual: Misassembly, mismatch: Mismatch, prices: [Int]) {
  require actual.gives(mismatch), are_tidy(actual.wires)
  require every own, found in mismatch.measured {
    is_favored(found, actual.wires, prices, own)
      and actual.strays_in(found) == count_outside(found, actual.wires[own])
  }

  claim actual.has_no_rival(mismatch)

  measured = mismatch.measured
  prove every rival: Misassembly {
    if rival.gives(mismatch) and rival.stray_count(measured) <= actual.stray_count(measured) {
      every found in measured { actual.agrees_on(rival, found) }
    }
  } by {
    prove every own in 0..measured.size {
      pays_more_or_agrees(actual, rival, measured, prices, own)
    } by {
      rival_pays_more(actual, rival, mismatch, prices, own)
    }

    // Both use each wire once, so the prices cancel out.
    permutation_sum(rival.wires, actual.wires, wire => price_of(wire, actual.wires, prices))
    excess_adds_up(actual, rival, measured, prices, measured.size)
  }
}
