// A model of a physical harness, which uses none of the code that it checks.
import ./repair { Action }
import ./wiring { Group, Pin, Wiring }

// Where each wire end is. An end is named by the pin that it belongs in.
pub data Board {
  groups: List<Group>,
  places: Map<Pin, Pin> = Map(),
  in_hand: Pin? = none,    // the end that's been set aside
  pushed: List<Pin> = [],  // each pin that a repair has pushed a wire into
}

// What a bench would report.
pub fn Board.measure(self) -> Wiring {
  @groups
    .map(group => group.filter_map(end => @places.get(end)).sorted())
    .filter(group => group.size >= 2)
    .sorted()
}

// For each pin that has a misplaced end, the pin where that end belongs.
pub fn Board.strays(self) -> Map<Pin, Pin> {
  Map.of_pairs(@places.filter_map((end, place) => if place != end { (place, end) } else { none }))
}

// Every way to put the ends into their own connectors, which also have these spare pins.
pub fn every_assembly(groups: [Group], spares: [Pin]) -> List<Board> {
  ends = groups.flat_map(group => group)
  var boards: List<Board> = [Board { groups }]
  for end in ends {
    boards = boards.flat_map(board => {
      (ends + spares)
        .filter(pin => pin.connector == end.connector and not board.places.values().has(pin))
        .map(pin => {
          var next = copy board
          next.places[end] = pin
          next
        })
    })
  }

  boards
}

// Does what a worker would, and panics if that's physically impossible.
pub fn Board.perform(edit self, action: Action) {
  match action {
    :pull(at) => {
      if @in_hand is not none { panic("another wire has been set aside") }
      @in_hand = @pull(at.pin)
    }
    :move(move) => {
      end = @pull(move.from)
      @push(end, move.to)
    }
    :insert(at) => {
      end = @in_hand.take() else panic("no wire has been set aside")
      @push(end, at.pin)
    }
    :replace(at) => @replace(at.pins)
    :inspect | :separate(_) => {}
  }
}

fn Board.pull(edit self, pin: Pin) -> Pin {
  end = @places.keys().first_where(end => @places.get(end) == pin) else panic("the pin is empty")
  _ = @places.swap_remove(end)
  end
}

fn Board.push(edit self, end: Pin, pin: Pin) {
  if @places.values().has(pin) { panic("the pin is occupied") }
  @places[end] = pin
  @pushed.push(pin)
}

// The old wire is whichever one is in these pins. One pin is a branch of a splice, and two are a
// plain wire.
fn Board.replace(edit self, pins: [Pin]) {
  for pin in pins { @cut(pin) }
  if pins is [branch] { return @push(branch, branch) }

  ends = pins.map(pin => Pin { ..pin, connector: "new-{@groups.size}-{pin.connector}" })
  for index, end in ends { @push(end, pins[index]) }
  @groups.push(ends)
}

// Cuts off the end that's in this pin.
pub fn Board.cut(edit self, pin: Pin) { @places.retain((_, place) => place != pin) }

// Exchanges whatever is in two pins.
pub fn Board.mix_up(edit self, a: Pin, b: Pin) {
  for end, place in copy @places {
    if place == a { @places[end] = b }
    if place == b { @places[end] = a }
  }
}
