# Notes

## Open questions for the owner
- **Which explanations count as "possible"?** Enough breaks and shorts explain any measurement, so only the simplest explanations count: misplaced wires before damage, and the fewest misplaced wire ends, each within its own connector. A tie is an inspection. So is a swap of two wires that run between the same two connectors, since no bench can tell which end it's at.
- **What counts as a reinsertion?** Every step that pushes a wire into a pin, including a new wire that replaces a broken one. The first assembly doesn't count. There's one limit for each design, which applies to each pin of each harness over its whole life.
- **What happens at the limit?** The harness is held and gets no steps at all. A supervisor can scrap it, or a bench can test it again. Nobody can waive the limit, and there's no step that replaces a connector.

## Rules that must always hold
1. A harness is passed only while its latest full test shows exactly the design's groups of connected pins.
2. Nobody is told to repair on a guess: a fault with several explanations becomes an inspection.
3. No step reinserts a pin more often than the engineer allows, however many times the harness comes back.
4. Doing the steps in order mends the fault, and no step puts a wire into a pin that's still occupied.
5. A step goes to one worker at a time, who is qualified for it, and only after the steps before it are done.
6. A repaired harness waits for another test, and never passes on a worker's word.
7. A design, a test or a finished step that was acknowledged is never lost or rewritten.
