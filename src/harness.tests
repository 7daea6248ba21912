// Takes a model harness through mishaps, tests and repairs, and compares what was done to it with
// what the Harness says.
import ./board { Board }
import ./plant { door }
import ./report { Full }

type Limit = Int where 0 <= it <= 3
type End = Int where 0 <= it < 11  // one of the door's wired pins
type Event = mix_up(End, End) | cut(End) | run_test | do_step | do_all_steps

const now = Moment.epoch()

type Life { harness: Harness, physical: Board, last_test_matched: Bool = false }

fn Life.run_test(edit self, intended: Design) {
  if @harness.rework.is_under_way() { return }
  groups = @physical.measure()
  found = diagnosis.diagnose(intended.groups, groups)
  _ = @harness.record_test(intended, :full(Full { groups }), found, now)
  @last_test_matched = groups == intended.groups
  expect @last_test_matched or @harness.status is :in_rework | :held
}

// The inspector takes the first hint, or else finds nothing.
fn Life.do_step(edit self) {
  step = @harness.rework.steps.first() else return
  found: List<Fault>? = match @harness.rework.jobs[step.job] {
    :repair(_) => none
    :inspection(it) => it.candidates.first() else []
  }

  worker = Worker { id: "wen", name: "wen", skills: [:inspect, :repin, :rewire] }
  @harness.claim_step(step.number, worker, now)
  @physical.perform(step.action)
  _ = @harness.finish_step(step.number, worker, found, now)
}

test "a harness passes only when it's right, and no pin is pushed past the limit" (
  limit: Limit,
  events: List<Event>,
) {
  intended = door(limit)
  ends = intended.groups.flat_map(group => group)
  var life = Life {
    harness: Harness("door", intended, now),
    physical: Board { groups: intended.groups, places: Map.of(ends, end => (end, end)) },
  }

  for event in events {
    is_left_alone = life.harness.rework.steps.is_empty()
    match event {
      :mix_up(a, b) => if is_left_alone and ends[a].connector == ends[b].connector {
        life.physical.mix_up(ends[a], ends[b])
      }
      :cut(end) => if is_left_alone { life.physical.cut(ends[end]) }
      :run_test => life.run_test(intended)
      :do_step => life.do_step()
      :do_all_steps => while not life.harness.rework.steps.is_empty() { life.do_step() }
    }

    expect (life.harness.status == :passed) == life.last_test_matched
    for pin in ends {
      pushes = life.physical.pushed.count(pushed => pushed == pin)
      expect pushes <= limit and pushes == (life.harness.rework.reinsertions.get(pin) else 0)
    }
  }
}
