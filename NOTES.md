# Notes

## Rules that must always hold
1. A harness is passed only while its latest full test shows exactly the design's groups of connected pins.
2. Nobody is told to repair on a guess: a fault with several explanations becomes an inspection.
3. No pin is reinserted more often than the engineer allows since its connector was fitted, however many times the harness comes back. Its count goes down only when that connector's replacement is finished.
4. If a fault is as it was diagnosed, doing its steps in order mends it, and no step puts a wire into a pin that's still occupied.
5. A step goes to one worker at a time, who is qualified for it, and only after the steps before it are done.
6. A repaired harness waits for another test, and never passes on a worker's word.
7. A design, a test or a finished step that was acknowledged is never lost or rewritten.
8. After a blocked step, that harness gets no repair step until an inspector has reported or it has passed a full test.
9. A finished step's reinsertions count exactly once, whoever finishes it, and blocking a later step loses none.
10. No test orders a repair of the wires of two connectors that look exchanged.
11. No connector of a harness is replaced without a supervisor's order, or more often than its design allows.
12. If the faults are as diagnosed, an order's steps can be done in turn and mend them all, and the harness then waits for a retest.
13. A harness's design changes only at a supervisor's request, and a refused request changes nothing.
14. A change of design loses no test, finished step or count.
15. After a change of design, no worker gets a step that was worked out for the earlier one.
16. No test withdraws an unfinished `separate` step, or passes a harness that has one.
17. A test's `design` is the one that its `matches` was judged by, even if the harness's design changed while it was on its way.
18. A harness's latest blocked step and latest change of design stay on record until another of that kind replaces them.

## Other rules
- Only the simplest explanations of each part of a test count: those without damage first, and then those with the fewest misplaced wire ends, breaks and shorts in all. So five misplaced ends are repaired even where four defects with damage would measure the same. A tie is an inspection. So is a swap of two wires that run between the same two connectors, since no bench can tell which end it's at.
- These are inspections too: three or more groups shorted together, a splice that has lost more than one pin, a connected spare that no shift explains, a wire with no end in its right pin, misplacement mixed with damage, a splice that's both broken and shorted, damage to a wire while an unexplained group reaches the connectors of two of its ends, a shift in a connector where unexplained damage has left a pin dead, and a connector whose two or more wires are all open, since it may be unplugged.
- Connectors that look exchanged raise no new doubt about the other parts of a test.
- Other mistakes at the bench can get a good harness repaired: a one-wire connector that's unplugged, three plugs that are each in the next one's socket, or two that are exchanged while one of their wires is broken. Findings can't cancel a fault that the test named.
- Wires that are crossed between two connectors are repaired at their other ends if those share a connector, though that wears and blames pins that were right.
- A test makes at most one inspection, which covers all that's unclear and comes before the repairs.
- A test's shifts come after its other repairs, since a broken wire may be in a shift's way until it's replaced.
- Findings may name only the inspection's pins. They may move a wire between connectors. They needn't explain the test, since a worker can block a step that can't be done.
- Every step that pushes a wire into a pin is a reinsertion, including a new wire that replaces a broken one. The first assembly isn't. A wire that's both misplaced and broken may cost two, since it's moved and then replaced, and that can hold a harness that has never been repaired.
- A design's reinsertion limit applies to each pin of each harness for as long as its connector is fitted, and nobody waives it. A harness whose steps would pass it is held, and gets no steps at all. A supervisor can order new connectors or scrap it, or a bench can test it again.
- An order's jobs are listed after any inspection and before the faults. Their connectors' names are in ASCII order, so J10 comes before J2.
- Each connector of an order is a job of its own, so a full test can come between two of them. Those that were finished stay counted, and the rest use up nothing.
- Findings that come after an order never change its moves or add a connector to it. If their steps would pass the limit, the order is withdrawn, and the next one covers them too.
- A full test withdraws the jobs that haven't begun, and can fail a harness that had passed. It's refused while a step is claimed, a job is half done or a `separate` step is unfinished.
- The latest test is the last to arrive, and a bench needn't send an `Idempotency-Key`. A late copy that has none counts as a new test.
- A partial test makes no jobs. If it fails on a passed harness, that harness queues for a full test.
- A claim never expires, even if its worker loses the skill or is removed, since the step may have been done. They can't finish it then. A supervisor finishes it if it was done, and releases it if it wasn't.
- A released step counts no reinsertions, so releasing one that was done can let a pin pass its limit.
- A request about a step that comes after the harness's next gets 409 `out_of_order`, even a release or a supervisor's finish. One about a step that's finished, withdrawn or unknown gets 404.
- A worker who has lost the skill can still release or block the step that they hold.
- A wire that was set aside when a step was blocked is an open wire to the next test, and findings can only mend it as a break.
- A worker may hold steps of several harnesses.
- A harness's serial is permanent. It can be scrapped in any status, and then takes no tests.
- A test is judged by the design that its harness has when it's saved, even if that changed while it was on its way. Its `design` and `matches` stay as they were after a later change.
- A test's `design`, and a harness's `last_blocked` and `last_design_change`, are left out where there's nothing to show, as for what happened before they were recorded. The summaries in `GET /harnesses` never have the last two.
- A passed harness awaits a retest after a change to a design that joins other pins, even if it's changed straight back.
- A harness whose jobs are all finished still lists them after a change of design, until its next full test.
- The ranking counts each pin of each design once for each harness, when a test or an inspector names it in a fault while the harness has that design. A short names every pin of both groups. Findings stay counted even if they prove mistaken.
- An administrator only manages accounts, and can't see designs or harnesses.
- The administrator chooses each first password, and could act as that person until they change it, even after being removed. Nobody has to change theirs. A forgotten password takes a new account. Benches log in as people do, at least every 30 days.
- An administrator can remove an earlier one, but never themselves or a later one. Those who were added before that was possible rank equally, so it takes a new one to remove any of them.
- Serials and the names of designs and connectors have 1 to 40 ASCII letters, digits, hyphens or underscores, and case matters.
- A design is shown as it was entered, so one without `replacement_limits` has no such field. A null there gets 400.
