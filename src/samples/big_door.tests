// A design with two wires that run side by side from A to B, one each from A to C and D, and a
// splice, and what a bench measures on its harnesses. A.6, B.4 and D.2 are spares.
import /src/design { Design }
import /src/notation

pub const good = "A.1 B.1, A.2 B.2, A.3 C.1, A.4 D.1, A.5 B.3 C.2"

// The wires in A.3 and A.4 are swapped.
pub const swapped = "A.1 B.1, A.2 B.2, A.4 C.1, A.3 D.1, A.5 B.3 C.2"

// The first two wires are swapped, at A or at B.
pub const crossed = "A.1 B.2, A.2 B.1, A.3 C.1, A.4 D.1, A.5 B.3 C.2"

pub fn design(reinsertion_limit: Size = 2) -> Design {
  Design {
    connectors: Map.of_pairs([("A", 6), ("B", 4), ("C", 2), ("D", 2)]),
    groups: notation.groups(good),
    reinsertion_limit,
  }
}
