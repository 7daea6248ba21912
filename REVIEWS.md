# Reviews

## 2027-01-08, at ef9de73

**No bug found.** All of this was tried on the built server:

- 3,000 random harnesses went through eight tests each, with repairs, blocked steps, findings, orders and changes of design. Their passes, counts, history, queues and ranking agreed with a separate model.
- 190,000 tests of 714 random designs were compared with every mixture of up to four defects in the whole harness. Each fault that was named was in every simplest explanation.
- A test and its retry raced a change of design 100 times. Each saved one test, and left no step for the earlier design.
- The server was killed 15 times while eight callers retried with keys, and nothing was lost or counted twice. With its journal or its table cut short, it refused to start.
- Held, half-repaired and passed harnesses that a build from before replacements had saved got the right answers to orders and changes.
- Designs of 5,000 pins, and a queue of 30,000 harnesses. No request that was timed took over a quarter of a second.
- Strangers and wrong roles, a removed administrator, accented names, repeated JSON keys, and odd pins, numbers and cursors.

### For the owner to decide

These are known gaps and not bugs, but each was seen, and could hurt someone. *The door* joins A.1–B.1 and A.2–C.1 with a reinsertion limit of 1, and *the swap test* is A.2–B.1, A.1–C.1.

1. **Some mistakes at the bench still get a good harness repaired,** though SPEC.md sends a fault with several explanations to an inspector. Should these be inspections?
   - With B unplugged, the door measures just A.2–C.1, and a worker is told to replace the wire A.1–B.1.
   - A design joins A.1 to A.6 with B.1, B.2, C.1, C.2, D.1 and D.2. With the plugs B, C and D each in the next one's socket, it gets two cycles: eight steps that miswire it and reinsert all six pins.
   - With just B and C exchanged, and the wire from A.4 broken, it gets an inspection and also a false swap of A.1 and A.3, which findings can't withdraw.
2. **`over_limit` can keep a harness under the wrong design** (NOTES.md's second question). A left door that was registered as the door, and "repaired" after the swap test, can't change to a left design whose limit is 0. It can still pass as the door. Nor can a harness with a replaced connector change to any design that has no `replacement_limits`.
3. **A passed harness loses its pass by a mistaken change** to a design that joins other pins (NOTES.md's first question). Changing straight back leaves it `awaiting_retest`, where the ticket would keep it passed.
4. **A change of design leaves no trace in the API.** After the swap test, a change to the left design and the swap test again, the history has two equal reports, with `matches` false and then true. It doesn't say which design judged each, or who changed it. The ranking also goes on blaming the door's A.1 and A.2 for that good harness, as the ticket asks.
5. **A wire that's both misplaced and broken can hold a harness that has never been repaired.** With A.1–B.1, A.2–B.2 and a limit of 1, the test A.1–B.2 is inspected. Findings of a swap of A.1 and A.2 and a break of A.1–B.1 then hold it, since the broken wire would be put into A.1 and then replaced. Leaving it out would reinsert each pin just once.
6. **The latest test is the last to arrive.** A copy of the swap test that's sent with no `Idempotency-Key` after the repair holds the mended door. A late copy of a good test passes a harness that has failed since. Should benches have to send a key?
7. **A removed administrator still knows the first passwords.** After their removal, the one that they chose for a supervisor still logged in. Should people have to change theirs?

## 2027-01-08, at 5e29e5a

A second review of the same code, which looked where the first didn't. **It found one small bug.** *The door* and *the swap test* are as above.

### The bug

**A worker's release of a step that isn't next gets the wrong refusal.** No data is affected.

- **Input:** Give a new door the swap test, which makes steps 1 to 3. A worker who doesn't hold step 1 sends `POST /harnesses/:serial/steps/2/release`.
- **Right answer:** 409 `out_of_order`. NOTES.md says that a request about a step that isn't the harness's next gets that. The same worker's `claim`, `finish`, `blocked` and `findings` do, and so does a supervisor's `release`.
- **What it did:** 409 `not_yours`. That's also the answer for step 99, which doesn't exist, where those other requests get 404.

### What else was tried

All of this was on the built server, and showed nothing wrong:

- 30,000 random harnesses of up to 14 connectors got the same diagnosis with their connectors renamed, their pins renumbered and their reports shuffled. Each of 3,300 candidates was accepted as findings. Wherever wires were only misplaced, the steps mended a separate model.
- 690,000 tests had planted faults, some with over ten defects. Wherever a fault blamed a wire wrongly, a separate search found it in a simpler explanation than the planted one.
- 300 harnesses that the first build (1c577e8) had saved kept their jobs, claims, history and ranking, and went on through repairs and a change of design. That build then refused the newer data, and left it unharmed.
- A journal that couldn't grow, a data folder that was replaced while in use or reached through a link, and a second server on the same data. Nothing that was acknowledged was lost.
- 100 callers sent 400 tests with 2,490 breaks each. Lists of those harnesses then took about a second at most. In 184 tests of 5,000-pin buses, jumpers and splices, the slowest took 3 s. Findings of 16,000 shorts took under 1 s.
- 1,100 accounts, 300 logins at once, a start with a worker's name as `ADMIN_NAME`, retries of large replies and across an upgrade, and README.md's three examples of harnesses.

### For the owner to decide

These go on from the list above. Each was seen, and none is a bug.

8. **Wires that are crossed between two connectors are repaired at their other ends.** A design joins A.1 to A.5 with B.1, B.2, C.1, C.2 and D.1. If the ends at B.1 and C.1 are exchanged, it gets a swap of A.1 and A.3 and no inspection, as a ticket's case asks. That wears and blames two pins that were right, and leaves each wire on the other's circuit, which matters if their gauges differ.
9. **A fault that comes and goes can pass unrepaired.** A door's test shows its two wires shorted. A matching test straight after withdraws the job and passes it, though nobody has looked for the short. Should such a harness be inspected?
10. **A blocked step is missing from the harness's history.** After the swap test, finish step 1 and block step 2. The harness shows `needs_inspection`, but the API doesn't tell the inspector which step couldn't be done, or who tried it. The sound wire that step 1 set aside can only be reported as a break, so it's replaced, at the cost of a reinsertion at B.1.
11. **A step that was done and then released lets a pin pass its limit.** The door's test A.3–B.1, A.2–C.1 gives a move into A.1. It's claimed, a supervisor releases it, and the next test matches, with no reinsertions counted. A later break of A.1–B.1 then gets a `replace`, where a finished move would have held the harness.
12. **Mistaken findings stay in the ranking.** With A.1–B.1, A.2–B.2, the test A.1–B.2, A.2–B.1 is inspected. Findings of a break of A.1–B.1 are accepted, though no wire is open. A new test withdraws that job, but both pins still count as broken.
13. **A token can end before README.md's 30 days.** An account keeps only 20 sessions, which is the server library's default. So if benches share an account, or one logs in for every test, another can get 401. Neither README.md nor NOTES.md says so.
