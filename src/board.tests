// A model of a physical harness, which uses none of the code that it checks.
import ./design { Design }
import ./fault { Fault }
import ./repair { Action, Retermination }
import ./wiring { Group, Pin, Wiring }

// A wire end is named by the pin that it belongs in.
pub type Defect =
  | stray(Pin, Pin)      // a pin, and the misplaced end that's in it
  | open(Pin)            // an end whose wire is broken
  | touch(Group, Group)  // Each is a whole group or a spare pin, and the lesser is first.

pub data Board {
  groups: List<Group>,
  places: Map<Pin, Pin> = Map(),  // where each end is, unless it was cut off
  damage: List<Defect> = [],
  in_hand: Pin? = none,  // the end that's been set aside
  // each pin that a repair has pushed a wire into, in the connectors that it has now
  pushed: List<Pin> = [],
  cut_off: List<Text> = [],  // each connector that has been replaced
}

// A harness that has nothing wrong with it.
pub fn assemble(groups: [Group]) -> Board {
  Board { groups, places: Map.of(groups.flat_map(group => group), end => (end, end)) }
}

pub fn touching(first: Group, second: Group) -> Defect {
  sides = [first.sorted(), second.sorted()].sorted()
  :touch(sides[0], sides[1])
}

// What a bench would report.
pub fn Board.measure(self) -> Wiring {
  var nets = copy @groups
  for defect in @damage {
    :touch(first, second) = defect else continue
    joined = nets.filter(net => net.has(first[0]) or net.has(second[0]))
    nets.retain(net => not joined.has(net))
    nets.push(Set.of(joined.flat_map(net => net) + first + second).keys())
  }

  nets
    .map(net => net.filter_map(end => @contact(end)).sorted())
    .filter(group => group.size >= 2)
    .sorted()
}

// How a bench would report these groups, with each of the plugs in the socket that's listed for it.
pub fn plugged_into(groups: [Group], plugs: [Text], sockets: [Text]) -> Wiring {
  groups.map(group => {
    group
      .map(pin => {
        index = plugs.find(pin.connector) else return pin
        Pin { ..pin, connector: sockets[index] }
      })
      .sorted()
  })
}

// The connectors that look exchanged with another, found by trying every pair.
pub fn exchanged_connectors(intended: Design, measured: [Group]) -> List<Text> {
  ends = intended.groups.flat_map(group => group.map(pin => pin.connector))
  names = Set.of(ends).keys().filter(name => ends.count(other => other == name) >= 2)
  names.filter(a => names.any(b => {
    theirs = intended.groups.filter(group => group.any(pin => [a, b].has(pin.connector)))
    a != b
      and intended.connectors.get(a) == intended.connectors.get(b)
      and plugged_into(theirs, [a, b], [b, a]).all(group => measured.has(group))
  }))
}

// The pin at which a bench can reach this end, or this spare. If a spare has a wire in it, the
// bench reaches that wire instead.
fn Board.contact(self, end: Pin) -> Pin? {
  if not @groups.any(group => group.has(end)) {
    return if @end_in(end) is none { end } else { none }
  }

  if @damage.has(:open(end)) { return none }
  @places.get(end)
}

// For each pin that has a misplaced end, the pin where that end belongs.
pub fn Board.strays(self) -> Map<Pin, Pin> {
  Map.of_pairs(@places.filter_map((end, place) => if place != end { (place, end) } else { none }))
}

// All that's really wrong.
pub fn Board.defects(self) -> Set<Defect> {
  damage = @damage.map(defect => if defect is :open(end) { @break_at(end) } else { defect })
  Set.of(@strays().map((place, end) => Defect.stray(place, end)) + damage)
}

// A plain wire is replaced whole, so it makes no difference which end it's broken at.
fn Board.break_at(self, end: Pin) -> Defect {
  group = @groups.first_where(group => group.has(end)) else panic("a spare has no wire")
  :open(if group.size == 2 { group[0] } else { end })
}

// What these faults say is wrong.
pub fn Board.defects_in(self, faults: [Fault]) -> Set<Defect> {
  Set.of(faults.flat_map(fault => match fault {
    :swap(at) | :cycle(at) => strays_along(at.pins + [at.pins[0]])
    :shift(at) => strays_along(at.pins)
    :broken(at) => at.pins.map(end => @break_at(end))
    :short(between) => [touching(between.groups.0, between.groups.1)]
  }))
}

// Whether these faults are all true, which a shift is only if its last pin is empty.
pub fn Board.has_all(self, faults: [Fault]) -> Bool {
  @defects().has_all(@defects_in(faults))
    and not faults.any(
      fault => fault is :shift(at) and @end_in(at.pins[at.pins.size - 1]) is not none
    )
}

fn strays_along(pins: [Pin]) -> List<Defect> {
  List.filled_by(pins.size - 1, index => Defect.stray(pins[index], pins[index + 1]))
}

// Every way to put the ends into their own connectors, which also have these spare pins.
pub fn every_assembly(groups: [Group], spares: [Pin]) -> List<Board> {
  ends = groups.flat_map(group => group)
  var boards: List<Board> = [Board { groups }]
  for end in ends {
    boards = boards.flat_map(board => {
      (ends + spares)
        .filter(pin => pin.connector == end.connector and not board.places.values().has(pin))
        .map(pin => {
          var next = copy board
          next.places[end] = pin
          next
        })
    })
  }

  boards
}

// Every assembly, and every way to damage one that leaves it with at most this many defects in all.
pub fn every_damaged_assembly(groups: [Group], spares: [Pin], most: Size) -> List<Board> {
  var possible = Set<Defect>()
  for index, group in groups {
    for end in group { possible.add(:open(end)) }
    for other in groups[..index] { possible.add(touching(group, other)) }
    for spare in spares { possible.add(touching(group, [spare])) }
  }

  var choices: List<List<Defect>> = [[]]
  for defect in possible {
    choices.append(choices.filter(chosen => chosen.size < most).map(chosen => chosen + [defect]))
  }

  every_assembly(groups, spares).flat_map(board => {
    room = max(most - board.strays().size, 0)
    choices.filter(damage => damage.size <= room).map(damage => Board { ..board, damage })
  })
}

// For each measurement, the simplest of the boards that give it. Those without damage come first,
// and then those with the fewest defects.
pub fn simplest_by_measurement(boards: [Board]) -> Map<Wiring, List<Board>> {
  var simplest = Map<Wiring, List<Board>>()
  for measured, alike in boards.group_by(board => board.measure()) {
    least = alike.map(board => board.complexity()).min()
    simplest[measured] = alike.filter(board => board.complexity() == least)
  }

  simplest
}

fn Board.complexity(self) -> (Bool, Int) { (not @damage.is_empty(), @damage.size + @strays().size) }

// Whether a worker would find a wire to take out, and an empty pin to put it in.
pub fn Board.allows(self, action: Action) -> Bool {
  match action {
    :pull(at) => @end_in(at.pin) is not none
    :move(move) => @end_in(move.from) is not none and @end_in(move.to) is none
    :insert(at) => @end_in(at.pin) is none
    :reterminate(new) => new.moves.all(move => @end_in(move.from) is not none)
    :replace(_) | :separate(_) | :inspect => true
  }
}

// Does what a worker would, and panics if that's physically impossible.
pub fn Board.perform(edit self, action: Action) {
  match action {
    :pull(at) => {
      if @in_hand is not none { panic("another wire has been set aside") }
      @in_hand = @pull(at.pin)
    }
    :move(move) => {
      end = @pull(move.from)
      @push(end, move.to)
    }
    :insert(at) => {
      end = @in_hand.take() else panic("no wire has been set aside")
      @push(end, at.pin)
    }
    :replace(at) => @replace(at.pins)
    :separate(between) => @separate(between.groups.0 + between.groups.1)
    :reterminate(new) => @reterminate(new)
    :inspect => {}
  }
}

fn Board.end_in(self, pin: Pin) -> Pin? {
  @places.keys().first_where(end => @places.get(end) == pin)
}

fn Board.pull(edit self, pin: Pin) -> Pin {
  end = @end_in(pin) else panic("the pin is empty")
  _ = @places.swap_remove(end)
  end
}

fn Board.push(edit self, end: Pin, pin: Pin) {
  if @places.values().has(pin) { panic("the pin is occupied") }
  @places[end] = pin
  @pushed.push(pin)
}

// The old wire is taken out wherever it is, and any other that's in the way is cut off.
fn Board.replace(edit self, pins: [Pin]) {
  for pin in pins { @cut(pin) }
  for pin in pins { @push(pin, pin) }
  new = Set.of(pins)
  @damage.retain(defect => match defect {
    :open(end) => not new.has(end)
    :touch(first, second) => new != Set.of(first) and new != Set.of(second)
    :stray(_, _) => true
  })
}

// A wire that's left out is as good as cut off.
fn Board.reterminate(edit self, new: Retermination) {
  ends = new.moves.map(move => @pull(move.from))
  for move in new.moves { @cut(move.to) }
  for index, move in new.moves {
    if [move.from, move.to].any(pin => pin.connector != new.connector) {
      panic("the pin is in another connector")
    }

    @push(ends[index], move.to)
  }

  @pushed.retain(pin => pin.connector != new.connector)
  @cut_off.push(new.connector)
}

// Insulates whichever wires are in these pins from each other.
fn Board.separate(edit self, pins: [Pin]) {
  ends = pins.map(pin => @end_in(pin) else pin)
  @damage.retain(defect => {
    :touch(first, second) = defect else return true
    not (first.any(end => ends.has(end)) and second.any(end => ends.has(end)))
  })
}

// Cuts off the end that's in this pin, which leaves the pin empty.
pub fn Board.cut(edit self, pin: Pin) {
  if @end_in(pin) is none { return }
  end = @pull(pin)
  @damage.push_unique(:open(end))
}

// Leaves any end that was set aside hanging loose, which is as good as cut off.
pub fn Board.let_go(edit self) {
  if @in_hand.take() is some(end) { @damage.push_unique(:open(end)) }
}

// Exchanges whatever is in two pins.
pub fn Board.mix_up(edit self, a: Pin, b: Pin) {
  for end, place in copy @places {
    if place == a { @places[end] = b }
    if place == b { @places[end] = a }
  }
}
