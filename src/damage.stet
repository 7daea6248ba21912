// Explains a mismatch by one break or one short.
part proofs/damage

import ./explanation { explain, is_covered, is_only_damage, would_join }
import ./fault { AtPins, Between, Fault, Mismatch }
import ./wiring { Group, Pin, are_joined }

pub spec fn is_certain(fault: Fault, mismatch: Mismatch) -> Bool {
  fault.is_within(mismatch) and explain([fault], mismatch) and is_only_damage(fault, mismatch)
}

pub fn recognize(mismatch: Mismatch) -> Fault? {
  proved require mismatch.is_tidy()
  claim if result is some(fault) { is_certain(fault, mismatch) }

  as_break(mismatch) else as_short(mismatch)
}

// A plain wire that's open, or one pin that has come off a splice. If a splice has lost more than
// one, either its branches or the splice itself may have failed, so that isn't recognized here.
fn as_break(mismatch: Mismatch) -> Fault? {
  proved require mismatch.is_tidy()
  claim if result is some(fault) { is_certain(fault, mismatch) }

  [group] = mismatch.expected else return none
  pins = match mismatch.measured {
    [] if group.size == 2 => copy group
    [rest] if rest.size == group.size - 1 and wiring.without(rest, group).is_empty() => {
      proof one_is_left(group, rest)
      wiring.without(group, rest)
    }
    else => return none
  }

  proof break_is_certain(AtPins { pins }, group, mismatch)
  :broken(AtPins { pins })
}

// Two whole groups that have become one. With three, there's no telling which touches which.
fn as_short(mismatch: Mismatch) -> Fault? {
  proved require mismatch.is_tidy()
  claim if result is some(fault) { is_certain(fault, mismatch) }

  [first, second] = mismatch.expected else return none
  [joined] = mismatch.measured else return none
  if joined != (first + second).sorted() { return none }

  proof short_is_certain(first, second, joined, mismatch)
  :short(Between { groups: (first, second) })
}
