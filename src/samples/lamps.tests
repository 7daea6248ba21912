// A design whose connectors B and C are alike, so that their plugs can be mixed up on the bench,
// and what a bench measures on its harnesses.
import /src/design { Design }
import /src/notation

pub const good = "A.1 B.1, A.2 B.2, A.3 C.1, A.4 C.2, A.5 D.1"

// The first two wires are swapped, at A or at B, and the last one is in a spare pin.
pub const crossed_and_shifted = "A.1 B.2, A.2 B.1, A.3 C.1, A.4 C.2, A.6 D.1"

// The first two wires touch, and the last one is in a spare pin.
pub const shorted_and_shifted = "A.1 B.1 A.2 B.2, A.3 C.1, A.4 C.2, A.6 D.1"

pub fn design(reinsertion_limit: Size = 2) -> Design {
  Design {
    connectors: Map.of_pairs([("A", 6), ("B", 2), ("C", 2), ("D", 2)]),
    groups: notation.groups(good),
    reinsertion_limit,
  }
}
