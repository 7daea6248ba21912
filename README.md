# Wire harness rework queue

An HTTP service that turns failed wire harness tests into repair jobs. Engineers enter which pins should be joined, and test benches report which are. The service recognizes swaps, longer cycles, breaks and shorts, and queues ordered steps for qualified workers. What it can't be sure of goes to an inspector. Repaired harnesses queue for another test, and supervisors see which pins go wrong most often.

## Running it

    stet build
    ADMIN_NAME=admin ADMIN_PASSWORD='admin long password' tmp/main

It listens on `HOST`:`PORT` (127.0.0.1:8080), and keeps its data in the folder `DATA` (data). Set `HOSTS` to the names that it's called by, and put TLS in front of it. Then set `STET_BEHIND_PROXY=https`, or all callers count as one client for the limits on wrong passwords.

This takes one harness from a failed test to a pass:

```sh
api=127.0.0.1:8080
log_in() {
  curl -s $api/login --json "{\"name\":\"$1\",\"password\":\"$1 long password\"}" |
    sed 's/.*"token":"\([^"]*\)".*/\1/'
}
call() { curl -s -w '\n' -H "Authorization: Bearer $1" -X "$2" "$api$3" ${4:+--json "$4"}; }

admin=$(log_in admin)
call $admin POST /people '{"name":"eva","password":"eva long password","role":"engineer"}'
call $admin POST /people '{"name":"bench","password":"bench long password","role":"bench"}'
call $admin POST /people '{"name":"ana","password":"ana long password","role":"worker","skills":["repin"]}'
call $admin POST /people '{"name":"sol","password":"sol long password","role":"supervisor"}'
eva=$(log_in eva) bench=$(log_in bench) ana=$(log_in ana) sol=$(log_in sol)

call $eva PUT /designs/door-r1 \
  '{"connectors":{"A":4,"B":2,"C":2},"groups":[["A.1","B.1"],["A.2","C.1"]],"reinsertion_limit":2}'
call $bench POST /harnesses '{"serial":"H1","design":"door-r1"}'

# The reply has the job {"type":"swap","pins":["A.1","A.2"]}, with three steps.
call $bench POST /harnesses/H1/tests '{"scope":"full","groups":[["A.2","B.1"],["A.1","C.1"]]}'
for step in 1 2 3; do
  call $ana GET /steps
  call $ana POST /harnesses/H1/steps/$step/claim
  call $ana POST /harnesses/H1/steps/$step/finish
done

call $bench GET '/harnesses?status=awaiting_retest'
call $bench POST /harnesses/H1/tests '{"scope":"full","groups":[["A.1","B.1"],["A.2","C.1"]]}'
call $sol GET /faulty-pins
```

### Saving a held harness

A harness is `held` if its repairs would take a pin past the reinsertion limit. If its design allows, a supervisor can order a new connector for each that has one of its `worn_pins`. Going on from above:

```sh
call $admin POST /people '{"name":"leo","password":"leo long password","role":"worker","skills":["crimp"]}'
leo=$(log_in leo)
call $eva PUT /designs/door-r2 \
  '{"connectors":{"A":4,"B":2,"C":2},"groups":[["A.1","B.1"],["A.2","C.1"]],"reinsertion_limit":0,"replacement_limits":{"A":1}}'
call $bench POST /harnesses '{"serial":"H2","design":"door-r2"}'

# The same swap holds this harness. The order gives it one step, which also mends the swap.
call $bench POST /harnesses/H2/tests '{"scope":"full","groups":[["A.2","B.1"],["A.1","C.1"]]}'
call $sol POST /harnesses/H2/replace-connectors
call $leo POST /harnesses/H2/steps/4/claim
call $leo POST /harnesses/H2/steps/4/finish
call $bench POST /harnesses/H2/tests '{"scope":"full","groups":[["A.1","B.1"],["A.2","C.1"]]}'
```

A break can't be mended under a reinsertion limit of 0, since its new wire is a reinsertion even in a new connector.

### Changing a harness's design

A supervisor can move a harness to another design that has the same connectors, as when it was registered under the wrong one:

```sh
call $eva PUT /designs/door-left \
  '{"connectors":{"A":4,"B":2,"C":2},"groups":[["A.2","B.1"],["A.1","C.1"]],"reinsertion_limit":2}'
call $bench POST /harnesses '{"serial":"H3","design":"door-r1"}'

# A good left door looks like a swap. The change withdraws that job, and the same test then passes.
call $bench POST /harnesses/H3/tests '{"scope":"full","groups":[["A.2","B.1"],["A.1","C.1"]]}'
call $sol POST /harnesses/H3/change-design '{"design":"door-left"}'
call $bench POST /harnesses/H3/tests '{"scope":"full","groups":[["A.2","B.1"],["A.1","C.1"]]}'
```

### Replacing an administrator

Start the service again on the same data, with a name that no person has and no administrator has ever had:

    ADMIN_NAME=second ADMIN_PASSWORD='second long password' tmp/main

The new administrator can remove any earlier one. This removes the earliest:

```sh
second=$(log_in second)
id=$(call $second GET /administrators | sed 's/^{"items":\[{"id":"\([^"]*\)".*/\1/')
call $second DELETE /administrators/$id
```

That one's password and tokens stop working for good, even after a start with their settings, and the people they added stay. Removing oneself or a later administrator gets 403.

## Routes

| Who | Route | What it does |
|-|-|-|
| anyone | `POST /login`, `GET /healthz` | A login returns a bearer `token`, which lasts 30 days. An account keeps 200 working, and beyond that a login may end an earlier one |
| signed in | `POST /logout`, `POST /password` | The second takes `password` and `new_password` |
| administrator | `POST /people`, `GET /people`, `PUT /people/:id`, `DELETE /people/:id` | Manages accounts. `PUT` takes `role` and `skills` |
| administrator | `GET /administrators`, `DELETE /administrators/:id` | Lists them all on one page, earliest first, and removes an earlier one |
| engineer | `PUT /designs/:name` | Enters a design. It can't change, so a revision takes a new name |
| bench | `POST /harnesses` | Registers a harness |
| bench | `POST /harnesses/:serial/tests` | Reports a test |
| worker | `GET /steps`, `GET /steps/mine` | The steps that they could claim, oldest harness first, and those that they hold |
| worker | `POST /harnesses/:serial/steps/:number/claim`, `…/finish`, `…/release` | Release a step only if it wasn't done |
| worker | `POST /harnesses/:serial/steps/:number/blocked` | Says that the repair step they hold can't be done |
| worker | `POST /harnesses/:serial/steps/:number/findings` | Finishes an inspection, with `{"faults":[…]}` |
| supervisor | `POST /harnesses/:serial/steps/:number/finish`, `…/release` | Finishes anyone's claimed repair step if it was done, or releases any step that wasn't. The record shows the holder as `worker`, and the supervisor as `finished_by` |
| supervisor | `POST /harnesses/:serial/replace-connectors` | Orders new connectors for a held harness. It takes no body |
| supervisor | `POST /harnesses/:serial/change-design` | Moves a harness to the `design` that the body names |
| supervisor | `POST /harnesses/:serial/scrap` | Scraps a harness for good |
| supervisor | `GET /faulty-pins` | Pins by the number of harnesses that they went wrong in. `?design=` narrows it |
| every role | `GET /designs`, `GET /designs/:name` | Designs |
| every role | `GET /harnesses?status=` | Longest waiting first: `untested`, `in_rework`, `held`, `awaiting_retest`, `passed` or `scrapped` |
| every role | `GET /harnesses/:serial`, `…/tests`, `…/steps` | A harness and its jobs, its tests, and its finished steps |

A list has `items` and a `next` cursor, and takes `?from=CURSOR&limit=N`. A refusal has an `error` code and a `message`. Send an `Idempotency-Key` header with a write that you may retry, as a bench should with each test.

**A design** gives each connector's number of pins (up to 250, and 5,000 in all), and the groups that are joined. A pin that's in no group is a spare, and has to stay unconnected. The optional `replacement_limits` says how often each connector of one harness may be replaced, and one that isn't named has 0.

**A test** lists the groups that were found connected, with no pin twice. A `full` test covers every pin. A partial one names those that it covers, as in `{"scope":"partial","probed":["A.1","B.1"],"groups":[]}`, and never passes a harness. Each listed test shows the `design` that judged it.

**A job** has a `fault`, an `inspection` or a `connector`, and the steps that are left.

| Fault | Meaning | Steps | Skill |
|-|-|-|-|
| `{"type":"swap","pins":[a,b]}` | Each has the other's wire | `pull` one and set it aside, `move` the other, `insert` the first | `repin` |
| `{"type":"cycle","pins":[a,b,c]}` | Each one's wire belongs in the next, and the last one's in the first | `pull`, a `move` for each of the others, `insert` | `repin` |
| `{"type":"shift","pins":[a,b,c]}` | Each one's wire belongs in the next, and the last is empty | A `move` for each wire | `repin` |
| `{"type":"break","pins":[a,b]}` | An open wire, or pins cut off from their splice | `replace` the wire, taking the old one out wherever its ends are | `rewire` |
| `{"type":"short","groups":[[a,b],[c,d]]}` | Two groups touch | `separate` and insulate them | `insulate` |

An inspection needs the skill `inspect`. It shows the expected and measured groups, and up to two `candidates`. The inspector sends back a candidate or other faults, which become jobs, or an empty list if nothing is wrong.

**A short can come and go,** so no test can tell that it's gone. While a harness has an unfinished `separate` step, next or not, a full test that nothing else refuses gets 409 `short_waiting`, and isn't saved. That includes a step from findings or in an order. But a held harness has no steps and can still be retested, and a break that comes and goes can still pass.

**Two connectors look exchanged,** as when their plugs are mixed up on the bench, if they have the same number of pins, each has at least two wired pins, and every design group with a pin in either is measured exactly, but with the two names exchanged. Every part of the test that has a pin in either then goes to the inspection. Its candidates are still about misplaced wires, so the inspector sends an empty list if it was only the plugs. Other mix-ups, and one-wire connectors that are exchanged or unplugged, may still be called repairs.

**A blocked step** counts as not done. All the harness's jobs are withdrawn, even a half-done one, and it becomes `awaiting_retest`, with `needs_inspection` true. While that's true, a failed full test makes one inspection of everything that differs from the design, and no repair. It turns false when findings are accepted, even empty ones, or a full test passes. The harness shows its latest blocked step as `last_blocked`, with its `step`, `action`, `worker` and `at`, until another is blocked.

**An order** puts a held harness back `in_rework`. Its steps are the inspection, if that's unreported, then one for each worn connector, in order of name, and then the usual steps of the remaining faults. It's refused with 409 and the first of these that applies: `not_held`, `no_replacement_left` if a worn connector is at its limit, or `still_worn` if the remaining steps would pass the reinsertion limit even with new connectors.

A connector's step needs the skill `crimp`, and looks like `{"type":"reterminate","connector":"A","moves":[{"from":"A.3","to":"A.1"}]}`. The worker fits a new connector, and puts the wire from each `from` into its `to`. Every other wire keeps its pin number, or is left out if a move takes that pin. That mends each swap, cycle and shift that lies wholly in the connector, so those jobs have no steps. Finishing the step takes the connector's pins out of the harness's `reinsertions`, and adds one to its `replacements`.

A full test or a blocked step withdraws what's left of an order. Findings that come after one get their usual steps, counted against the new connectors. If those would pass the limit, the order is withdrawn, and the harness is held until it gets a new one.

**A change of design** withdraws the jobs and any order of a harness that's `in_rework` or `held`, and it becomes `awaiting_retest`. So does a `passed` one, if the new design joins other pins. Any other keeps its status and its `since`. Its tests, finished steps, counts and `needs_inspection` carry over, and the ranking keeps what it has counted. It shows its latest change as `last_design_change`, with the design that it came `from`, the `supervisor` and the time `at`. A change is refused with the first of these that applies: 400 `unknown_design`, or 409 `scrapped`, `job_under_way`, `different_connectors` unless both designs have the same connectors with as many pins, or `over_limit` if the harness's `reinsertions` or `replacements` are already above the new design's limits. Otherwise, naming the design that it has changes nothing.

NOTES.md has the finer rules.

## What's proved

**For every route,** taking it on trust that the store keeps what it's given:

- A harness is `passed` only if the latest full test that's saved for it joins exactly the pairs of pins that its design does.
- A pin's counted and waiting reinsertions together never exceed the limit of the design that its harness now has, counting from when its connector is fitted. A step that's done and then released or blocked isn't counted.
- A connector's finished and waiting replacements together never exceed that design's limit. That total goes up only by a supervisor's request about a held harness. Looking up a connector's limit in a design is only tested.
- Recording a step as finished adds exactly its reinsertions to the counts, whoever finishes it. A new connector instead sets its pins' counts to zero, and adds one to its `replacements`. Nothing else changes either count, so a blocked step or a change of design loses none.
- A harness with `needs_inspection` has no repair step. It keeps that flag until findings are recorded or a full test passes it, even if its design changes.
- Each blocked step is saved as the harness's `last_blocked`, with its number, its action, its holder and the time. Nothing else changes that record.
- No design, test or finished step is changed or removed once it's saved.
- A harness gets another design only by a supervisor's request. It then has no step, and gets none until a new full test is recorded.
- Each change of design is saved as the harness's `last_design_change`, with the earlier design, that supervisor and the time. Nothing else changes that record.
- A test is saved with the name of the design that its harness then has, and its `matches` is the verdict of that design. How a partial test is judged is only tested.
- A harness with a `separate` step isn't `passed`, and no full test is saved for it. No test withdraws that step. It stays until it's finished, a step is blocked, the design changes, or the harness is held or scrapped.

The rest is proved of the code that makes each decision. That the routes give it the right harness, design and caller, and save and show its answer, is only tested.

**The diagnosis,** in the terms of src/explanation.stet:

- A test that doesn't match its design gets a fault or an inspection. For each connection that's missing or extra, both pins are in the inspection, or one of them is in a fault.
- Outside the inspection, a harness with just the named faults would measure exactly as this one did.
- No fault names a pin of a design group that reaches either of two connectors that look exchanged.
- No two faults share a pin, and none has a pin of the inspection.
- A test is split into parts that share no pin, and a fault is named only if it's in the one simplest explanation of its part. A wire's end is taken to be in its own connector, and explanations that span several parts are only tested.
  - For misplaced wires, every other way to misplace them that measures the same has more ends out of place. Explanations with breaks or shorts aren't compared, even if they have fewer defects.
  - For a break or a short, misplaced wires alone can't explain the part, and nor can one break or short in other wires.

These would also hold if everything went to an inspector, and for misplaced wires they rest on a check that runs on every call (see below).

**The steps,** on the model of a harness in src/assembly.stet. These assume that the faults are as diagnosed, that a shift's last pin is empty, and that no unreported wire is in a broken wire's pins:

- Unless the harness is held, a failed test's steps can be done in order, and none puts a wire into an occupied pin. They leave each misplaced wire in its own pin, mend each break and short that was named, and change nothing else.
- The same holds for any findings that are accepted from an inspector, together with the repairs that were already waiting. Findings name only the inspection's pins, but nothing checks that they're true or complete.
- The same holds for an order's steps and all the faults that were waiting, whether a test or findings held the harness. That a new connector leaves out a broken wire that's in a shift's way is only tested.

**A harness's progress.** A full test or a change of design is refused while a job is under way. That a claimed step or a half-done job counts as under way is only tested.

- A full test is diagnosed against the same design that passes or fails it, even if the harness's design changes meanwhile.
- A full test that matches passes the harness, unless it's scrapped, a job is under way or it has a `separate` step. Nothing else passes one.
- A full test that fails gives the harness the jobs of its diagnosis, and either a step to claim or the status `held`.
- With `needs_inspection`, a failed full test instead gives one job: an inspection of the pins of every missing or extra connection.
- A step can be claimed exactly when it's the harness's next one, nobody holds it and the worker has its skill. Only a claimed step can be finished, by its holder or a supervisor. Which skill each step needs, and who may release one, are only tested.
- Finishing a step queues the harness for a retest exactly when it has no step left and no worn pins.
- A step can be blocked exactly when the worker holds it and it isn't an inspection. The harness then has no jobs, awaits a retest and has `needs_inspection`.
- An order that's accepted leaves the harness `in_rework` with no worn pins. It replaces just the connectors that had a worn pin, once each. Of its steps, only an inspection can leave the harness with worn pins again. An order that's refused changes nothing.
- A change to another design is accepted exactly when the harness isn't scrapped, no job is under way, the connectors are the same, and its reinsertions and replacements are within the new limits. A change that's refused, or that names the same design, leaves the harness as it was.
- After a change to another design, a harness awaits a retest if it was `in_rework` or `held`, or had passed and the new design joins other pins. Any other keeps its status and its `since`.

## What's checked at run time

- The search for swaps, cycles and shifts isn't proved. A proved check confirms that each of its answers explains the test and has no rival, and anything that it refuses goes to an inspector.
- Every write is checked: that a pass has its matching test, that no design, test or finished step changes, that the counted reinsertions and replacements are within their limits, that a failed full test gets a job, that only a supervisor changes a harness's design, and that only an administrator gives out roles and skills.
- That a harness is still worn once findings have withdrawn its order is checked on every call.

## What's only tested

- That a certain fault is named and not inspected, that a fault is inspected when the rest of the test casts doubt on it, the other inspections that NOTES.md lists, and the groups and hints that an inspection shows. The diagnosis is compared with every way to misassemble eight small designs, and with every mixture of up to five misplaced ends, breaks and shorts in thirteen.
- That just the parts with a pin in connectors that look exchanged go to the inspection because of them, and no other part's verdict changes. That's compared with trying every pair, on 30,000 random harnesses.
- That a supervisor can finish a claimed step whatever has become of its holder, and that its record names both.
- Who can remove an administrator, and that they stay removed.
- That an account keeps 200 tokens for their 30 days.
- That true findings are accepted, and that a repaired harness passes. A model harness goes through every mixture of up to four defects in five designs, and through random mishaps in five more. Its worker blocks any step that proves impossible, and given enough reinsertions it always passes in the end.
- That a harness is held only if its planned steps would pass the limit. Another plan might not (see NOTES.md).
- That an order is accepted when it should be, which refusal it gets, the order of its connectors and moves, that it doesn't repeat a reported inspection, and the worn pins after findings withdraw it. The model harness goes through orders too, and given enough new connectors and a reinsertion limit of 2 it always passes in the end.
- Which refusal a change of design gets, that the route looks up the design that was named, and that the withdrawn jobs are no longer listed. The model harness goes through changes of design too.
- When a job counts as under way, so that a full test or a change of design has to wait for it.
- Which refusal a test or a request about a step gets.
- That the routes diagnose a test against its harness's own design, and hand out the steps that were planned.
- Reading requests and writing replies, roles, queues, the ranking, simultaneous claims, crashes and retries, and the largest designs.
