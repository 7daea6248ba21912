import ./board
import ./diagnosis
import ./notation { at, between, groups, pin, pins }

test "a swap takes three steps" {
  expect actions_for(:swap(at("A.1 A.2"))) == [
    :pull(AtPin { pin: pin("A.2") }),
    :move(Move { from: pin("A.1"), to: pin("A.2") }),
    :insert(AtPin { pin: pin("A.1") }),
  ]
}

expect actions_for(:broken(at("A.1 B.1"))) == [:replace(at("A.1 B.1"))]

expect actions_for(:short(between("A.1 B.1", "A.2 B.2")))
  == [:separate(between("A.1 B.1", "A.2 B.2"))]

test "the steps put every misplaced wire right, and reinsert each pin at most once" {
  design = groups("A.1 B.1, A.2 B.2, A.3 C.1, A.4 B.3 C.2")
  for assembly in board.every_assembly(design, pins("A.5 C.3")) {
    // Where there's a tie, any candidate gives the right connections.
    found = diagnosis.diagnose(notation.design_of(design), assembly.measure())
    var faults = copy found.faults
    if found.inspection is some(inspection) { faults.extend(inspection.candidates[0]) }

    var repaired = copy assembly
    actions = faults.flat_map(fault => actions_for(fault))
    for action in actions { repaired.perform(action) }
    expect repaired.measure() == design and repaired.in_hand is none
    expect repaired.pushed == actions.flat_map(action => action.reinserted())
    expect Set.of(repaired.pushed).size == repaired.pushed.size
  }
}

test "each kind of fault needs its own skill" {
  (fault, skill) = each(
    (Fault.cycle(at("A.1 A.2 A.3")), Skill.repin),
    (Fault.broken(at("A.1 B.1")), Skill.rewire),
    (Fault.short(between("A.1 B.1", "A.2 B.2")), Skill.insulate),
  )
  expect actions_for(fault).all(action => action.skill() == skill)
}
