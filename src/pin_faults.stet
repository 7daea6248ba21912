// Counts how often each pin of each design goes wrong. It counts harnesses, so that testing a
// faulty one over and over doesn't move its pins up the ranking.
import server/store
import ./fault { Fault, Kind }
import ./harness { Harness }
import ./wiring { Pin }

// The number of harnesses that have had any fault at a pin, and that have had each kind.
pub data Tally { harnesses: Size = 0, misplaced: Size = 0, broken: Size = 0, shorted: Size = 0 }

pub data Rankings { overall: store.Index<Int>, by_design: store.Index<(Text, Int)> }

pub Rankings is store.Indexes<(Text, Pin), Tally> {
  fn add_keys(edit self, key: (Text, Pin), tally: Tally) {
    worst_first = -tally.harnesses
    @overall.add(worst_first)
    @by_design.add((key.0, worst_first))
  }
}

pub type PinFaults {
  // By design and pin.
  pub readonly tallies: store.Table<(Text, Pin), Tally, store.InMemory, Rankings> = store.Table(),
  // What has been counted already under each harness's first design, by serial and pin. These keys
  // are from before a design could change, so they don't name it.
  counted: store.Table<(Text, Pin), List<Kind>, store.OnDisk> = store.Table(),
  // The same under any other design, by serial, design and pin.
  counted_later: store.Table<(Text, Text, Pin), List<Kind>, store.OnDisk> = store.Table(),
}

pub PinFaults is store.Tables

pub fn PinFaults.new() -> PinFaults { PinFaults {} }

pub fn PinFaults.add(edit self, serial: Str, harness: Harness, faults: [Fault]) {
  for fault in faults {
    for pin in fault.pins() { @add_pin(serial, harness, pin, fault.kind()) }
  }
}

fn PinFaults.add_pin(edit self, serial: Str, harness: Harness, pin: Pin, kind: Kind) {
  design = harness.design
  kinds = if harness.has_first_design() {
    @counted.get((serial, pin)) else []
  } else {
    @counted_later.get((serial, design, pin)) else []
  }

  if kinds.has(kind) { return }

  var tally = @tallies.get((design, pin)) else Tally {}
  if kinds.is_empty() { tally.harnesses += 1 }
  match kind {
    :misplaced => tally.misplaced += 1
    :broken => tally.broken += 1
    :shorted => tally.shorted += 1
  }

  @tallies.put((design, pin), tally)
  if harness.has_first_design() {
    @counted.put((serial, pin), kinds + [kind])
  } else {
    @counted_later.put((serial, design, pin), kinds + [kind])
  }
}
