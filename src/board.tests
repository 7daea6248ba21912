// A model of a physical harness, which uses none of the code that it checks.
import ./wiring { Group, Pin, Wiring }

// Where each wire end is. An end is named by the pin that it belongs in.
pub data Board { groups: List<Group>, places: Map<Pin, Pin> = Map() }

// What a bench would report.
pub fn Board.measure(self) -> Wiring {
  @groups.map(group => group.filter_map(end => @places.get(end)).sorted()).sorted()
}

// For each pin that has a misplaced end, the pin where that end belongs.
pub fn Board.strays(self) -> Map<Pin, Pin> {
  Map.of_pairs(@places.filter_map((end, place) => if place != end { (place, end) } else { none }))
}

// Every way to put the ends into their own connectors, which also have these spare pins.
pub fn every_assembly(groups: [Group], spares: [Pin]) -> List<Board> {
  ends = groups.flat_map(group => group)
  var boards: List<Board> = [Board { groups }]
  for end in ends {
    boards = boards.flat_map(board => {
      (ends + spares)
        .filter(pin => pin.connector == end.connector and not board.places.values().has(pin))
        .map(pin => {
          var next = copy board
          next.places[end] = pin
          next
        })
    })
  }

  boards
}
