// Counts how often each pin of each design goes wrong. It counts harnesses, so that testing a
// faulty one over and over doesn't move its pins up the ranking.
import server/store
import ./fault { Fault, Kind }
import ./harness { Harness }
import ./wiring { Pin }

// The number of harnesses that have had any fault at a pin, and that have had each kind.
pub data Tally { harnesses: Size = 0, misplaced: Size = 0, broken: Size = 0, shorted: Size = 0 }

pub data Rankings { overall: store.Index<Int>, by_design: store.Index<(Text, Int)> }

pub Rankings is store.Indexes<(Text, Pin), Tally> {
  fn add_keys(edit self, key: (Text, Pin), tally: Tally) {
    worst_first = -tally.harnesses
    @overall.add(worst_first)
    @by_design.add((key.0, worst_first))
  }
}

type CountedKinds<K: store.SavedKey> = store.Table<K, List<Kind>, store.OnDisk>

pub type PinFaults {
  // By design and pin.
  pub readonly tallies: store.Table<(Text, Pin), Tally, store.InMemory, Rankings> = store.Table(),
  // The kinds of fault that each harness has already been counted for. They take two tables because
  // saved data has keys from before a design could change, which don't name one. So those under a
  // harness's first design are by serial and pin, and the others by serial, design and pin. Only
  // `mark_counted` uses them.
  counted: CountedKinds<(Text, Pin)> = store.Table(),
  counted_later: CountedKinds<(Text, Text, Pin)> = store.Table(),
}

pub PinFaults is store.Tables

pub fn PinFaults.new() -> PinFaults { PinFaults {} }

pub fn PinFaults.add(edit self, serial: Str, harness: Harness, faults: [Fault]) {
  for fault in faults {
    for pin in fault.pins() { @add_pin(serial, harness, pin, fault.kind()) }
  }
}

fn PinFaults.add_pin(edit self, serial: Str, harness: Harness, pin: Pin, kind: Kind) {
  earlier = @mark_counted(serial, harness, pin, kind)
  if earlier.has(kind) { return }

  var tally = @tallies.get((harness.design, pin)) else Tally {}
  if earlier.is_empty() { tally.harnesses += 1 }
  match kind {
    :misplaced => tally.misplaced += 1
    :broken => tally.broken += 1
    :shorted => tally.shorted += 1
  }

  @tallies.put((harness.design, pin), tally)
}

// Returns the kinds that this pin of the harness had already been counted for, under its design.
fn PinFaults.mark_counted(
  edit self,
  serial: Str,
  harness: Harness,
  pin: Pin,
  kind: Kind,
) -> List<Kind> {
  if harness.has_first_design() {
    add_kind(edit @counted, (serial, pin), kind)
  } else {
    add_kind(edit @counted_later, (serial, harness.design, pin), kind)
  }
}

// Returns the kinds that the key had before.
fn add_kind<K: store.SavedKey>(edit counted: CountedKinds<K>, key: K, kind: Kind) -> List<Kind> {
  earlier = counted.get(key) else []
  if not earlier.has(kind) { counted.put(key, earlier + [kind]) }
  earlier
}
