// A design with one wire from A to each of B and C, and what a bench measures on its harnesses.
import /src/design { Design }
import /src/notation

pub const good = "A.1 B.1, A.2 C.1"

// The wires in A.1 and A.2 are swapped.
pub const swapped = "A.2 B.1, A.1 C.1"

// The first wire is in a spare pin, or else is broken and shorted to it.
pub const shifted = "A.3 B.1, A.2 C.1"

pub const shorted = "A.1 B.1 A.2 C.1"

pub fn design(reinsertion_limit: Size = 2) -> Design {
  Design {
    connectors: Map.of_pairs([("A", 4), ("B", 2), ("C", 2)]),
    groups: notation.groups(good),
    reinsertion_limit,
  }
}
