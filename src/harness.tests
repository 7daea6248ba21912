// Takes a model harness through mishaps, tests and repairs, and compares what was done to it with
// what the Harness says.
import ./board { Board }
import ./fault { AtPins, Inspection }
import ./inspector
import ./notation { groups, pins }
import ./report { Full }
import ./rework { Step }
import ./roles { Skill }
import ./samples/big_door
import ./wiring { Group, Pin }

const now = Moment.epoch()
const worker: Worker = Worker { id: "wen", name: "wen", skills: copy Skill.all }

// A `hasty` inspector takes the first hint, or else finds nothing.
type Inspector = careful | hasty

type Life {
  intended: Design,
  harness: Harness,
  physical: Board,
  last_test_matched: Bool = false,
  jobs_from_test: Size = 0,
  is_as_diagnosed: Bool = true,  // whether it has the faults that a test or a hint named
  is_blocked: Bool = false,      // since the last findings or pass
  is_disturbed: Bool = false,    // by a mishap since its last test, as it may be while it's held
}

fn design_for(physical: Board, reinsertion_limit: Size, replacement_limit: Size) -> Design {
  plain = notation.design_of(physical.groups, reinsertion_limit)
  notation.replaceable(plain, plain.connectors.keys().join(" "), replacement_limit)
}

fn Life.new(physical: Board, reinsertion_limit: Size, replacement_limit: Size = 0) -> Life {
  intended = design_for(physical, reinsertion_limit, replacement_limit)
  Life { intended, harness: Harness("any", intended, now), physical }
}

fn Life.run_test(edit self) {
  if @harness.rework.is_under_way() { return }
  measured = @physical.measure()
  diagnosed = diagnosis.diagnose(@intended, measured)
  before = copy @harness
  must_wait = before.rework.steps.any(step => step.action is :separate(_))
  _ = @harness.record_test(@intended, :full(Full { groups: measured }), diagnosed, now) catch e {
    expect must_wait and e.code == "short_waiting" and @harness == before
    return
  }

  expect not must_wait
  @last_test_matched = measured == @intended.groups
  if @last_test_matched { @is_blocked = false }
  @is_disturbed = false
  @jobs_from_test = @harness.rework.jobs.size
  @is_as_diagnosed = @physical.has_all(diagnosed.faults)
  expect @last_test_matched or @harness.status is :in_rework | :held
}

fn Life.do_step(edit self, by: Inspector) {
  step = @harness.rework.steps.first() else return
  expect step.action == :inspect or not @is_blocked

  // A bench can't see a dead wire that's in the way of a shift. No other step is impossible,
  // unless the harness has changed since its test.
  if not @physical.allows(step.action) {
    if @is_disturbed { return @block_step() }
    expect @is_for_shift(step) and not @is_as_diagnosed
    expect not @would_other_jobs_clear(step)
    return @block_step()
  }

  @harness.claim_step(step.number, worker, now)
  @physical.perform(step.action)
  match @harness.rework.jobs[step.job] {
    :repair(_) | :connector(_) => _ = @harness.finish_repair(step.number, :worker(worker), now)
    :inspection(it) => @report_findings(step.number, it, by)
  }
}

fn Life.report_findings(edit self, number: Int, inspection: Inspection, by: Inspector) {
  reported: List<Fault> = match by {
    :careful => inspector.findings(@physical, inspection.mismatch)
    :hasty => inspection.candidates.first() else []
  }

  if by == :hasty and not @physical.has_all(reported) { @is_as_diagnosed = false }
  @is_blocked = false
  _ = @harness.finish_inspection(number, worker, reported, now) catch e {
    // Findings that contradict the test are refused, so the inspector leaves those to the next one.
    expect @is_disturbed and by == :careful and e.status == 400
    @harness.finish_inspection(number, worker, [], now)
  }
}

fn Life.is_for_shift(self, step: Step) -> Bool {
  jobs = @harness.rework.jobs
  :reterminate(new) = step.action else return jobs[step.job] is :repair(:shift(_))
  jobs.any(job => job is :repair(:shift(at)) and new.moves.any(move => move.from == at.pins[0]))
}

// A refusal has to leave the harness as it was.
fn Life.order_connectors(edit self) {
  before = copy @harness
  @harness.order_connectors(@intended, now) catch _ { expect @harness == before }
}

// Returns whether the change was accepted. A refusal has to leave the harness as it was.
fn Life.change_design(edit self, next: Design) -> Bool {
  (before, pushed, cut_off) = (copy @harness, @physical.pushed, @physical.cut_off)
  is_allowed = not before.rework.is_under_way()
    and pushed.all(pin => pushed.count(it => it == pin) <= next.reinsertion_limit)
    and cut_off.all(name => cut_off.count(it => it == name) <= next.replacement_limit(name))
  @harness.change_design(@intended, "{before.design}-b", next, "sol", now) catch _ {
    expect not is_allowed and @harness == before
    return false
  }

  expect is_allowed and @harness.rework.steps.is_empty()
  if before.status is :in_rework | :held {
    expect @harness.status == :awaiting_retest and @harness.rework.jobs.is_empty()
  }

  if next.groups != @intended.groups { @last_test_matched = false }
  @intended = next
  true
}

// The harness is put under a design that has one wire fewer, and then back under its own.
fn Life.misfile(edit self) {
  own = copy @intended
  if @change_design(Design { ..own, groups: copy own.groups[1..] }) {
    is_back = @change_design(own)
    expect is_back
  }
}

fn Life.block_step(edit self) {
  step = @harness.rework.steps.first() else return
  if step.action == :inspect { return }

  @harness.claim_step(step.number, worker, now)
  @harness.block_step(step.number, worker.id, now)
  @physical.let_go()
  @is_blocked = true
}

// Whether a step that's blocked could have been done if the test's other jobs had come first. That
// leaves out an inspector's findings, which weren't known when the steps were put in order.
fn Life.would_other_jobs_clear(self, blocked: Step) -> Bool {
  var physical = copy @physical
  for step in @harness.rework.steps {
    is_other_job = step.job != blocked.job and step.job < @jobs_from_test
    if is_other_job and physical.allows(step.action) { physical.perform(step.action) }
  }

  physical.allows(blocked.action)
}

fn Life.do_all_steps(edit self, by: Inspector) {
  while not @harness.rework.steps.is_empty() { @do_step(by) }
}

// Tests and repairs the harness until it needs no more work, and returns how often it was repaired.
fn Life.see_through(edit self) -> Int {
  for repairs in 0..10 {
    @run_test()
    @order_connectors()
    if @harness.status != :in_rework { return repairs }
    @do_all_steps(:careful)
    @order_connectors()  // Findings may have held it.
    @do_all_steps(:careful)
  }

  panic("the harness keeps coming back")
}

// A sound harness whose wires have been replaced until no pin of theirs has a reinsertion left.
fn worn_out(wired: [Group], reinsertion_limit: Size) -> Life {
  var life = Life(board.assemble(wired), reinsertion_limit, replacement_limit: 1)
  all_open = Diagnosis { faults: wired.map(ends => Fault.broken(AtPins { pins: ends })) }
  for _ in 0..reinsertion_limit {
    _ = life.harness.record_test(life.intended, notation.full(""), all_open, now)
    life.do_all_steps(:careful)
  }

  life
}

test "two wires have slipped along by one pin, and the one that's now in the way is broken" {
  var door = board.assemble(groups(big_door.good))
  door.mix_up(notation.pin("A.5"), notation.pin("A.6"))
  door.mix_up(notation.pin("A.4"), notation.pin("A.5"))
  door.damage = [:open(notation.pin("A.4"))]

  var life = Life(door, reinsertion_limit: 1)
  expect life.see_through() == 1
  expect life.harness.status == :passed and life.physical.defects().is_empty()
}

test "a wire that's broken and shorted to a spare is mended once its shift has been blocked" {
  var door = board.assemble(groups(big_door.good))
  door.damage = [:open(notation.pin("A.4")), board.touching(pins("A.4 D.1"), pins("A.6"))]

  var life = Life(door, reinsertion_limit: 1)
  expect life.see_through() == 2
  expect life.harness.status == :passed and life.physical.defects().is_empty()
}

test "a new connector leaves out a broken wire that's in a shift's way" {
  var life = worn_out(groups("A.1 B.1, A.2 C.1"), reinsertion_limit: 1)
  life.physical.mix_up(notation.pin("A.1"), notation.pin("A.3"))
  life.physical.mix_up(notation.pin("A.2"), notation.pin("A.1"))
  life.physical.damage = [:open(notation.pin("A.2"))]
  expect life.see_through() == 1 and life.physical.cut_off == ["A", "C"]
  expect life.harness.status == :passed and life.physical.defects().is_empty()
}

test "if a wire is cut while its harness is held, the order is blocked and uses up nothing" {
  var life = worn_out(groups("A.1 B.1, A.2 C.1"), reinsertion_limit: 1)
  life.physical.mix_up(notation.pin("A.1"), notation.pin("A.3"))
  life.run_test()
  life.physical.cut(notation.pin("A.3"))
  life.is_disturbed = true
  life.order_connectors()
  life.do_all_steps(:careful)
  expect life.harness.needs_inspection and life.harness.rework.replacements.is_empty()
  expect life.see_through() == 1 and life.harness.status == :passed
}

// ## Every small harness

test "a harness passes after one repair, if nothing simpler explains its test" {
  set_time_limit(120s)
  (design, spares) = each(
    ("A.1 B.1, A.2 B.2, A.3 C.1", "A.4"),
    ("A.1 B.1, A.2 C.1, A.3 B.2 C.2", "B.3"),
    ("A.1 B.1, A.2 B.2 C.1", "A.3 B.3 C.2"),
    ("A.1 B.1 C.1 D.1, A.2 B.2 C.2 D.2", "A.3"),
    ("A.1 A.2 B.1, A.3 A.4", "A.5"),
  )

  boards = board.every_damaged_assembly(groups(design), pins(spares), most: 4)
  worn = worn_out(groups(design), reinsertion_limit: 2)
  for _, simplest in board.simplest_by_measurement(boards) {
    for physical in simplest {
      // A wire that's both misplaced and broken is moved, and then replaced.
      var life = Life(physical, reinsertion_limit: 2)
      expect life.see_through() <= 1 and life.harness.status == :passed
      expect life.physical.defects().is_empty()

      // On a harness that's worn out, that repair is an order's.
      life = Life { ..worn, physical }
      expect life.see_through() <= 1 and life.harness.status == :passed
      expect life.physical.defects().is_empty()
    }
  }

  // The others may have faults that show only once the first are mended.
  for physical in boards {
    var life = Life(physical, reinsertion_limit: 9)
    expect life.see_through() <= 3 and life.harness.status == :passed
  }
}

// ## Random lives

table Layout | groups: Str                                 | spares: Str {
  door       | big_door.good                               | "A.6 B.4 D.2"
  ribbon     | "A.1 B.1, A.2 B.2, A.3 B.3, A.4 B.4"        | "A.5 B.5"
  fan        | "A.1 B.1, A.2 C.1, A.3 D.1, A.4 E.1"        | "A.5 A.6"
  splices    | "A.1 B.1 C.1 D.1, A.2 B.2 C.2 D.2, A.3 B.3" | "C.3"
  jumpers    | "A.1 A.2, A.3 A.4 B.1, A.5 B.2"             | "A.6 B.3"
}

type Limit = Int where 0 <= it <= 3
type Choice = Int where 0 <= it < 14  // The door has the most pins.
type Mishap = mix_up(Choice, Choice) | cut(Choice) | snap(Choice) | chafe(Choice, Choice)

type Event =
  | suffer(Mishap)
  | run_test
  | do_step(Inspector)
  | do_all_steps(Inspector)
  | block_step
  | order
  | change_limits(Limit, Limit)
  | misfile

fn pick<T: Copy>(items: [T], choice: Choice) -> T { items[choice % items.size] }

fn suffer(edit physical: Board, mishap: Mishap, spares: [Pin]) {
  ends = physical.groups.flat_map(group => group)
  match mishap {
    :mix_up(a, b) => {
      first = pick(ends + spares, a)
      neighbors = (ends + spares).filter(pin => pin.connector == first.connector)
      physical.mix_up(first, pick(neighbors, b))
    }
    :cut(a) => physical.cut(pick(ends + spares, a))
    :snap(a) => _ = physical.damage.push_unique(:open(pick(ends, a)))
    :chafe(a, b) => {
      first = pick(physical.groups, a)
      others: List<Group> =
        physical.groups.filter(group => group != first) + spares.map(pin => copy [pin][..])
      physical.damage.push_unique(board.touching(first, pick(others, b)))
    }
  }
}

test "a harness passes only when it's right, and no pin or connector goes past its limit" (
  limit: Limit,
  replacement_limit: Limit,
  events: List<Event>,
) {
  for layout in Layout.all {
    var life = Life(board.assemble(groups(layout.groups)), limit, replacement_limit)
    for event in events {
      match event {
        :suffer(mishap) => if life.harness.rework.steps.is_empty() {
          suffer(edit life.physical, mishap, pins(layout.spares))
          life.is_disturbed = true
        }
        :run_test => life.run_test()
        :do_step(by) => life.do_step(by)
        :do_all_steps(by) => life.do_all_steps(by)
        :block_step => life.block_step()
        :order => life.order_connectors()
        :change_limits(reinsertions, replacements) =>
          _ = life.change_design(design_for(life.physical, reinsertions, replacements))
        :misfile => life.misfile()
      }

      expect (life.harness.status == :passed) == life.last_test_matched
      expect life.harness.needs_inspection == life.is_blocked
      for pin in life.intended.groups.flat_map(group => group) + pins(layout.spares) {
        pushes = life.physical.pushed.count(pushed => pushed == pin)
        expect pushes <= life.intended.reinsertion_limit
          and pushes == (life.harness.rework.reinsertions.get(pin) else 0)
        fitted = life.physical.cut_off.count(name => name == pin.connector)
        expect fitted <= life.intended.replacement_limit(pin.connector)
          and fitted == (life.harness.rework.replacements.get(pin.connector) else 0)
      }
    }
  }
}

test "whatever happens to a harness, it passes once it's repaired" (accidents: List<List<Mishap>>) {
  for layout in Layout.all {
    var life = Life(board.assemble(groups(layout.groups)), reinsertion_limit: 1_000_000)
    for mishaps in accidents {
      for mishap in mishaps { suffer(edit life.physical, mishap, pins(layout.spares)) }
      _ = life.see_through()
      expect life.harness.status == :passed
    }
  }
}

test "whatever happens to a harness, enough new connectors save it" (
  accidents: List<List<Mishap>>,
) {
  for layout in Layout.all {
    var life = Life(
      board.assemble(groups(layout.groups)),
      reinsertion_limit: 2,
      replacement_limit: 1_000_000,
    )
    for mishaps in accidents {
      for mishap in mishaps { suffer(edit life.physical, mishap, pins(layout.spares)) }
      _ = life.see_through()
      expect life.harness.status == :passed
      pushes = life.physical.pushed.group_by(pin => pin).map((pin, all) => (pin, Int(all.size)))
      expect life.harness.rework.reinsertions == Map.of_pairs(pushes)
      expect pushes.all(((_, count)) => count <= 2)
    }
  }
}
