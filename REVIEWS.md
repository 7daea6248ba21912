# Reviews

## 2027-01-08, at ef9de73

**No bug found.** All of this was tried on the built server:

- 3,000 random harnesses went through eight tests each, with repairs, blocked steps, findings, orders and changes of design. Their passes, counts, history, queues and ranking agreed with a separate model.
- 190,000 tests of 714 random designs were compared with every mixture of up to four defects in the whole harness. Each fault that was named was in every simplest explanation.
- A test and its retry raced a change of design 100 times. Each saved one test, and left no step for the earlier design.
- The server was killed 15 times while eight callers retried with keys, and nothing was lost or counted twice. With its journal or its table cut short, it refused to start.
- Held, half-repaired and passed harnesses that a build from before replacements had saved got the right answers to orders and changes.
- Designs of 5,000 pins, and a queue of 30,000 harnesses. No request that was timed took over a quarter of a second.
- Strangers and wrong roles, a removed administrator, accented names, repeated JSON keys, and odd pins, numbers and cursors.

### For the owner to decide

These are known gaps and not bugs, but each was seen, and could hurt someone. *The door* joins A.1–B.1 and A.2–C.1 with a reinsertion limit of 1, and *the swap test* is A.2–B.1, A.1–C.1.

1. **Some mistakes at the bench still get a good harness repaired,** though SPEC.md sends a fault with several explanations to an inspector. Should these be inspections?
   - With B unplugged, the door measures just A.2–C.1, and a worker is told to replace the wire A.1–B.1.
   - A design joins A.1 to A.6 with B.1, B.2, C.1, C.2, D.1 and D.2. With the plugs B, C and D each in the next one's socket, it gets two cycles: eight steps that miswire it and reinsert all six pins.
   - With just B and C exchanged, and the wire from A.4 broken, it gets an inspection and also a false swap of A.1 and A.3, which findings can't withdraw.
2. **`over_limit` can keep a harness under the wrong design** (NOTES.md's second question). A left door that was registered as the door, and "repaired" after the swap test, can't change to a left design whose limit is 0. It can still pass as the door. Nor can a harness with a replaced connector change to any design that has no `replacement_limits`.
3. **A passed harness loses its pass by a mistaken change** to a design that joins other pins (NOTES.md's first question). Changing straight back leaves it `awaiting_retest`, where the ticket would keep it passed.
4. **A change of design leaves no trace in the API.** After the swap test, a change to the left design and the swap test again, the history has two equal reports, with `matches` false and then true. It doesn't say which design judged each, or who changed it. The ranking also goes on blaming the door's A.1 and A.2 for that good harness, as the ticket asks.
5. **A wire that's both misplaced and broken can hold a harness that has never been repaired.** With A.1–B.1, A.2–B.2 and a limit of 1, the test A.1–B.2 is inspected. Findings of a swap of A.1 and A.2 and a break of A.1–B.1 then hold it, since the broken wire would be put into A.1 and then replaced. Leaving it out would reinsert each pin just once.
6. **The latest test is the last to arrive.** A copy of the swap test that's sent with no `Idempotency-Key` after the repair holds the mended door. A late copy of a good test passes a harness that has failed since. Should benches have to send a key?
7. **A removed administrator still knows the first passwords.** After their removal, the one that they chose for a supervisor still logged in. Should people have to change theirs?
