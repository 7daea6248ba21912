# Notes

## Rules that must always hold
Comments in the code refer to these by number.

1. A harness is passed only while its latest full test shows exactly the design's groups of connected pins. A repaired one waits for another test, and never passes on a worker's word.
2. No test withdraws an unfinished `separate` step, or passes a harness that has one.
3. Nobody is told to repair on a guess. A fault with several explanations becomes an inspection, and no test orders a repair of the wires of two connectors that look exchanged.
4. After a blocked step, that harness gets no repair step until an inspector has reported or it has passed a full test.
5. No pin is reinserted more often than the engineer allows since its connector was fitted, however many times the harness comes back. Nobody can waive that limit.
6. A finished step counts exactly once, whoever finishes it. A pin's count goes down only when its connector's replacement is finished, so a blocked step or a change of design loses no count.
7. No connector of a harness is replaced without a supervisor's order, or more often than its design allows.
8. If the faults are as diagnosed, doing a harness's steps in turn mends them all, with or without an order, and no step puts a wire into a pin that's still occupied.
9. A step goes to one worker at a time, who is qualified for it, and only after the steps before it are done.
10. A design, a test or a finished step that was acknowledged is never lost or rewritten, even by a change of design.
11. A test is judged by the design that its harness has when it's saved, even if that changed while it was on its way, and it names that design.
12. A harness's design changes only at a supervisor's request, and a refused request changes nothing.
13. After a change of design, no worker gets a step that was worked out for the earlier one.
14. A harness's latest blocked step and latest change of design stay on record until another of that kind replaces them.

## Other rules

### Tests
- The latest test is the last to arrive, so a late copy with no `Idempotency-Key` counts as a new test.
- A partial test that fails on a passed harness queues it for a full test.

### Diagnosis
- Only the simplest explanations of each part of a test count: those without damage first, and then those with the fewest misplaced wire ends, breaks and shorts in all. So five misplaced ends are repaired even where four defects with damage would measure the same. A tie is an inspection. So is a swap of two wires that run between the same two connectors, since no bench can tell which end it's at.
- These are inspections too:
  - three or more groups shorted together
  - a splice that has lost more than one pin, or is both broken and shorted
  - a connected spare that no shift explains
  - a wire with no end in its right pin
  - misplacement mixed with damage
  - damage to a wire while an unexplained group reaches the connectors of two of its ends
  - a shift in a connector where unexplained damage has left a pin dead
  - a connector whose two or more wires are all open, since it may be unplugged
- Two connectors look exchanged if they have the same number of pins, each has at least two wired pins, and every design group with a pin in either is measured exactly, but with the two names exchanged. Just the parts of the test that have a pin in either go to the inspection for that reason. Its candidates are about misplaced wires, so the inspector sends an empty list if it was only the plugs.
- Wires that are crossed between two connectors are repaired at their other ends if those share a connector, though that wears and blames pins that were right.
- A test makes at most one inspection, which covers all that's unclear and comes before the repairs. Its shifts come last, since a broken wire may be in a shift's way until it's replaced.
- Findings may move a wire between connectors, and needn't explain the test. They can't cancel a fault that the test named.

### Steps
- A worker may hold steps of several harnesses.
- A claim never expires, even if its worker loses the skill or is removed, since the step may have been done. A worker who has lost the skill can release or block the step, but can't finish it.
- Any request about a step that comes after the harness's next gets 409 `out_of_order`. One about a step that's finished, withdrawn or unknown gets 404.
- A wire that was set aside when a step was blocked is an open wire to the next test, and findings can only mend it as a break.
- A wire that's both misplaced and broken may cost two reinsertions, since it's moved and then replaced. That can hold a harness that has never been repaired.

### Orders
- An order's jobs are any inspection, then each worn connector, and then the faults. The inspection has a step only if it's unreported. The connectors' names are in ASCII order, so J10 comes before J2.
- Each connector is a job of its own, so a full test can come between two of them. That or a blocked step withdraws the rest of the order, which uses up nothing.
- Findings that come after an order get their usual steps, counted against the new connectors, and never change its moves or add a connector to it. If those steps would pass the limit, the order is withdrawn, and the harness is held until a new one covers them too.

### Changes of design
- A passed harness awaits a retest after a change to a design that joins other pins, even if it's changed straight back.
- A harness that keeps its status also keeps its `since`, and lists its finished jobs until its next full test.
- Naming the design that a harness already has changes nothing, but is refused like any other change if the harness is scrapped or a job is under way.

### What's shown
- A harness's `last_blocked` has the `step`, its `action`, the `worker` and the time `at`. Its `last_design_change` has the design that it came `from`, the `supervisor` and `at`. Those two, and a test's `design`, are left out where there's nothing to show, as for what happened before they were recorded.
- A design is shown as it was entered. A null for its `replacement_limits` gets 400.
- The ranking counts each pin of each design once for each harness, when a test or an inspector names it in a fault while the harness has that design. A short names every pin of both groups. A count stays even if the design changes or the findings prove mistaken.

### Accounts
- An administrator only manages accounts, and can't see designs or harnesses.
- The administrator chooses each first password, and could act as that person unless they change it, even after being removed. A forgotten password takes a new account.
- Administrators who were added before it was possible to remove one rank equally, so it takes a new one to remove any of them.
