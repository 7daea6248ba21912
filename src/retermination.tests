import ./board
import ./fault { Mismatch }
import ./inspector
import ./notation { at, between, groups, pins }

test "a new connector gets the moves of the misplaced wires that lie wholly in it, by number" {
  faults: List<Fault> = [
    :cycle(at("A.10 A.2 A.7")),
    :swap(at("A.3 B.3")),
    :swap(at("C.1 C.2")),
    :broken(at("A.4 A.5")),
    :short(between("A.11 A.12", "A.13")),
    :shift(at("A.9 A.8 A.1")),
  ]

  planned = plan(["A", "B"], faults)
  expect planned.map(it => it.connector) == ["A", "B"] and planned[1].moves.is_empty()
  expect planned[0].moves.map(move => "{move.from}>{move.to}").join(" ")
    == "A.2>A.7 A.7>A.10 A.8>A.1 A.9>A.8 A.10>A.2"
}

test "new connectors put every misplaced wire right, and reinsert none" {
  design = groups("A.1 B.1, A.2 B.2, A.3 C.1, A.4 B.3 C.2")
  for assembly in board.every_assembly(design, pins("A.5 C.3")) {
    faults =
      inspector.findings(assembly, Mismatch { expected: design, measured: assembly.measure() })
    var repaired = copy assembly
    for planned in plan(["A", "B", "C"], faults) { repaired.perform(:reterminate(planned)) }
    expect repaired.defects().is_empty() and repaired.pushed.is_empty()
  }
}
