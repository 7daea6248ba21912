// One physical harness, from its first test until it passes.
import server/store
import ./design { Design }
import ./report { Report }

pub type Status = untested | in_rework | awaiting_retest | passed

pub type Harness {
  pub readonly design: Text,
  pub readonly status: Status = :untested,
  pub readonly since: Moment,         // when it got that status
  pub readonly test_count: Size = 0,  // Tests are numbered from 1.
  pub readonly latest_full_test: Size? = none,
}

pub Harness is store.Row

pub fn Harness.new(design_name: Str, now: Moment) -> Harness {
  Harness { design: design_name, since: now }
}

// A harness whose status stays the same keeps its place in the queue.
fn Harness.become(edit self, status: Status, now: Moment) {
  if status != @status { @since = now }
  @status = status
}

// Returns whether the test matches the design.
pub fn Harness.record_test(edit self, intended: Design, test: Report, now: Moment) -> Bool {
  matches = test.matches(intended)
  @test_count += 1
  match test {
    :full(_) => {
      @latest_full_test = @test_count
      @become(if matches { :passed } else { :in_rework }, now)
    }
    // A partial test can cast doubt on a pass, but only a full one shows what to repair.
    :partial(_) => if @status == :passed and not matches { @become(:awaiting_retest, now) }
  }

  matches
}
