// Starts the server on data that an earlier build (87a80cc) saved. In it, the small door h1 got the
// swap test, was changed from the design "door" to its "twin", and got the swap test again.
import server/scenarios
import ./plant { Crew, start_with_administrator }
import /src/main
import /src/samples/small_door

with scenarios

const journal_0: [u8] = embed "old_data/state.0"
const journal_1: [u8] = embed "old_data/state.1"
const journal_end: [u8] = embed "old_data/state.end"

// How that build showed the harness.
const old_reply: [u8] = embed "old_data/h1.json"

fn with_old_data(scene: fn()) {
  scenarios.run(
    main.main,
    autostart: false,
    files: [
      ("data/state.0", journal_0),
      ("data/state.1", journal_1),
      ("data/state.end", journal_end),
    ],
    () => {
      start_with_administrator("admin")
      scene()
    },
  )
}

test "an earlier build's harness is shown as before, and the ranking doesn't count it again" {
  with_old_data(() => {
    crew = Crew.hired()
    expect crew.harness().bytes() == old_reply

    _ = crew.run_test(small_door.swapped)
    _ = crew.change_to("door")
    _ = crew.run_test(small_door.swapped)
    expect crew.sol.get("/harnesses/h1/tests").int_at("items.size") == 4
    expect crew.ranking() == ["door A.1", "door A.2", "twin A.1", "twin A.2"].map(pin => {
      "{pin}: 1 in all, 1 misplaced, 0 broken, 0 shorted"
    })
  })
}
