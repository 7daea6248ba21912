// Why a break or a short that's recognized is the only explanation of its mismatch.
part of damage

proof fn one_is_left(group: Group, rest: Group) {
  require group.all_distinct(pin => pin), rest.all_distinct(pin => pin)
  require rest.size == group.size - 1, every pin in rest { group.has(pin) }
  claim group.filter(pin => not rest.has(pin)).size == 1

  kept = group.filter(pin => rest.has(pin))
  pigeonhole(rest, pin => pin, kept)
  pigeonhole(kept, pin => pin, rest)
}

proof fn what_damage_joins(design: [Group], fault: Fault) {
  require fault.kind() != :misplaced
  claim every a: Pin {
    every b: Pin {
      would_join(design, [fault], a, b)
        == if fault is :short(_) {
          are_joined(design, a, b) or (fault.names(a) and fault.names(b))
        } else {
          a == b or (are_joined(design, a, b) and not fault.names(a) and not fault.names(b))
        }
    }
  }
}

proof fn break_is_certain(cut: AtPins, group: Group, mismatch: Mismatch) {
  require mismatch.is_tidy(), mismatch.expected == [group]
  require if group.size == 2 {
    mismatch.measured.is_empty() and cut.pins == group
  } else {
    mismatch.measured is [rest]
      and rest.size < group.size
      and cut.pins is [branch]
      and not rest.has(branch)
      and every pin: Pin { group.has(pin) == (rest.has(pin) or pin == branch) }
  }

  claim is_certain(:broken(cut), mismatch)

  prove every rival: Fault {
    if rival.kind() != :misplaced and explain([rival], mismatch) {
      is_covered(rival, :broken(cut), mismatch)
    }
  } by {
    what_damage_joins(mismatch.expected, rival)
    if mismatch.measured is [live] {
      prove not would_join(mismatch.expected, [rival], cut.pins[0], live[0])
      prove every pin in live {
        would_join(mismatch.expected, [rival], pin, live[0])
          and would_join(mismatch.expected, [rival], pin, live[1])
      }
    } else {
      prove not would_join(mismatch.expected, [rival], group[0], group[1])
    }
  }
}

proof fn short_is_certain(first: Group, second: Group, joined: Group, mismatch: Mismatch) {
  require mismatch.is_tidy(), mismatch.expected == [first, second], mismatch.measured == [joined]
  require every pin: Pin { joined.has(pin) == (first.has(pin) or second.has(pin)) }
  claim is_certain(:short(Between { groups: (first, second) }), mismatch)

  short = Fault.short(Between { groups: (first, second) })
  prove every rival: Fault {
    if rival.kind() != :misplaced and explain([rival], mismatch) {
      is_covered(rival, short, mismatch)
    }
  }
}
