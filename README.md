# Wire harness rework queue

An HTTP service that turns failed wire harness tests into repair jobs. Engineers enter which pins should be joined, and test benches report which are. The service recognizes swaps, longer cycles, breaks and shorts, and queues ordered steps for qualified workers. What it can't be sure of goes to an inspector. Repaired harnesses queue for another test, and supervisors see which pins go wrong most often.

## Running it

    stet build
    ADMIN_NAME=admin ADMIN_PASSWORD='admin long password' tmp/main

It listens on `HOST`:`PORT` (127.0.0.1:8080), and keeps its data in the folder `DATA` (data). Set `HOSTS` to the names that it's called by, and put TLS in front of it. Then set `STET_BEHIND_PROXY=https`, or all callers count as one client for the limits on wrong passwords.

In another shell, this takes one harness from a failed test to a pass:

```sh
api=127.0.0.1:8080
log_in() {
  curl -s $api/login --json "{\"name\":\"$1\",\"password\":\"$1 long password\"}" |
    sed 's/.*"token":"\([^"]*\)".*/\1/'
}
call() { curl -s -w '\n' -H "Authorization: Bearer $1" -X "$2" "$api$3" ${4:+--json "$4"}; }

admin=$(log_in admin)
call $admin POST /people '{"name":"eva","password":"eva long password","role":"engineer"}'
call $admin POST /people '{"name":"bench","password":"bench long password","role":"bench"}'
call $admin POST /people '{"name":"ana","password":"ana long password","role":"worker","skills":["repin"]}'
call $admin POST /people '{"name":"sol","password":"sol long password","role":"supervisor"}'
eva=$(log_in eva) bench=$(log_in bench) ana=$(log_in ana) sol=$(log_in sol)

call $eva PUT /designs/door-r1 \
  '{"connectors":{"A":4,"B":2,"C":2},"groups":[["A.1","B.1"],["A.2","C.1"]],"reinsertion_limit":2}'
call $bench POST /harnesses '{"serial":"H1","design":"door-r1"}'

# The reply has the job {"type":"swap","pins":["A.1","A.2"]}, with three steps.
call $bench POST /harnesses/H1/tests '{"scope":"full","groups":[["A.2","B.1"],["A.1","C.1"]]}'
for step in 1 2 3; do
  call $ana GET /steps
  call $ana POST /harnesses/H1/steps/$step/claim
  call $ana POST /harnesses/H1/steps/$step/finish
done

call $bench GET '/harnesses?status=awaiting_retest'
call $bench POST /harnesses/H1/tests '{"scope":"full","groups":[["A.1","B.1"],["A.2","C.1"]]}'
call $sol GET /faulty-pins
```

## Routes

| Who | Route | What it does |
|-|-|-|
| anyone | `POST /login`, `GET /healthz` | A login returns a bearer `token`, which lasts 30 days. An account keeps 200 working, and beyond that a login may end an earlier one |
| signed in | `POST /logout`, `POST /password` | The second takes `password` and `new_password` |
| administrator | `POST /people`, `GET /people`, `PUT /people/:id`, `DELETE /people/:id` | Manages accounts. `PUT` takes `role` and `skills` |
| administrator | `GET /administrators`, `DELETE /administrators/:id` | Lists them all on one page, earliest first, and removes an earlier one |
| engineer | `PUT /designs/:name` | Enters a design. It can't change, so a revision takes a new name |
| bench | `POST /harnesses` | Registers a harness |
| bench | `POST /harnesses/:serial/tests` | Reports a test |
| worker | `GET /steps`, `GET /steps/mine` | The steps that they could claim, oldest harness first, and those that they hold |
| worker | `POST /harnesses/:serial/steps/:number/claim`, `…/finish`, `…/release` | Release a step only if it wasn't done |
| worker | `POST /harnesses/:serial/steps/:number/blocked` | Says that the repair step they hold can't be done |
| worker | `POST /harnesses/:serial/steps/:number/findings` | Finishes an inspection, with `{"faults":[…]}` |
| supervisor | `POST /harnesses/:serial/steps/:number/finish`, `…/release` | Finishes anyone's claimed repair step if it was done, or releases any step that wasn't. The record shows the holder as `worker`, and the supervisor as `finished_by` |
| supervisor | `POST /harnesses/:serial/replace-connectors` | Orders new connectors for a held harness. It takes no body |
| supervisor | `POST /harnesses/:serial/change-design` | Moves a harness to the `design` that the body names |
| supervisor | `POST /harnesses/:serial/scrap` | Scraps a harness in any status, for good. It then takes no tests, and its serial stays taken |
| supervisor | `GET /faulty-pins` | Pins by the number of harnesses that they went wrong in. `?design=` narrows it |
| every role | `GET /designs`, `GET /designs/:name` | Designs |
| every role | `GET /harnesses?status=` | Those that are `untested`, `in_rework`, `held`, `awaiting_retest`, `passed` or `scrapped`, longest waiting first. Each has its `serial`, `design`, `status`, `since` and any `claimed_by` |
| every role | `GET /harnesses/:serial`, `…/tests`, `…/steps` | A harness and its jobs, its tests, and its finished steps |

A list has `items` and a `next` cursor, and takes `?from=CURSOR&limit=N`, where N is from 1 to 200. A refusal has an `error` code and a `message`. Send an `Idempotency-Key` header with a write that you may retry, as a bench should with each test.

To replace an administrator, start the service on the same data with an `ADMIN_NAME` that no person has and no administrator has ever had. The new one can remove any earlier one, but not themselves or a later one. A removed administrator's password and tokens stop working for good, and the people they added stay.

## How it works

NOTES.md has the finer rules.

**A design** gives each connector's number of pins (up to 250, and 5,000 in all), and the groups that are joined. A pin that's in no group is a spare, and has to stay unconnected. Serials and the names of designs and connectors have 1 to 40 ASCII letters, digits, hyphens or underscores, and case matters.

**A test** lists the groups that were found connected, with no pin twice. A `full` test covers every pin, and replaces the harness's verdict and jobs. It gets 409 `job_under_way` while a step is claimed or a job is half done. Otherwise it gets 409 `short_waiting` while a `separate` step is unfinished, since a short can come and go. A partial test, such as `{"scope":"partial","probed":["A.1","B.1"],"groups":[]}`, makes no jobs and never passes a harness.

**A job** has a `fault`, an `inspection` or a `connector`, and the steps that are left.

| Fault | Meaning | Steps | Skill |
|-|-|-|-|
| `{"type":"swap","pins":[a,b]}` | Each has the other's wire | `pull` one and set it aside, `move` the other, `insert` the first | `repin` |
| `{"type":"cycle","pins":[a,b,c]}` | Each one's wire belongs in the next, and the last one's in the first | `pull`, a `move` for each of the others, `insert` | `repin` |
| `{"type":"shift","pins":[a,b,c]}` | Each one's wire belongs in the next, and the last is empty | A `move` for each wire | `repin` |
| `{"type":"break","pins":[a,b]}` | An open wire, or pins cut off from their splice | `replace` the wire, taking the old one out wherever its ends are | `rewire` |
| `{"type":"short","groups":[[a,b],[c,d]]}` | Two groups touch | `separate` and insulate them | `insulate` |

**An inspection** needs the skill `inspect`. It shows the expected and measured groups, and up to two `candidates`. The inspector reports a candidate or other faults among those pins, which become jobs, or an empty list if nothing is wrong.

**A blocked step** counts as not done, and is shown as the harness's `last_blocked`. All the jobs are withdrawn, and the harness awaits a retest with `needs_inspection` true. Until findings are accepted or a full test passes, a failed one then makes just one inspection, of everything that differs from the design.

**A reinsertion** is any step that pushes a wire into a pin, even a new wire. The first assembly isn't one. If its repairs would take a pin past the design's `reinsertion_limit`, a harness is `held`, with `worn_pins` and no steps at all. It can then be tested again, scrapped, moved to another design or given an order.

**An order** replaces each connector that has a worn pin, and puts the harness back `in_rework`. The design has to allow that, as in `"replacement_limits":{"A":1}`, and a connector that it doesn't name can't be replaced. An order is refused with 409 and the first of these that applies: `not_held`, `no_replacement_left`, or `still_worn` if the repairs would wear out new connectors too. So a break can't be mended under a reinsertion limit of 0.

A connector's step needs the skill `crimp`, and looks like `{"type":"reterminate","connector":"A","moves":[{"from":"A.3","to":"A.1"}]}`. The worker fits a new connector, and puts the wire from each `from` into its `to`. Every other wire keeps its pin number, or is left out if a move takes that pin. That mends each swap, cycle and shift that lies wholly in the connector, so those jobs have no steps. Its pins' `reinsertions` then start again from zero.

**A change of design** withdraws the jobs of a harness that's `in_rework` or `held`, and it awaits a retest. So does a `passed` one, if the new design joins other pins. Any other keeps its status. Its history, counts and `needs_inspection` carry over, and it shows the change as `last_design_change`. A change is refused with the first of these that applies: 400 `unknown_design`, or 409 `scrapped`, `job_under_way`, `different_connectors` unless both designs have the same connectors with as many pins, or `over_limit` if the counts are already above the new limits.

## How far it can be trusted

SPEC.md makes three promises. `stet prove --thorough` checks the proofs, and `stet test --thorough --scripts` runs the tests.

What's proved *for every route* is true of the stored data, taking it on trust that the store keeps what it's given. The rest is proved of the code that makes each decision. That the routes give that code the right harness, design and caller, and save and show its answer, is only tested.

### A harness passes only on a matching test: proved

It's proved for every route that a harness is `passed` only if its latest saved full test joins exactly the pins that its design does. Every write is checked for that too. Nor can any test pass a harness that has a `separate` step, or withdraw that step.

It's also proved that a matching full test does pass a harness, unless it's scrapped, a job is under way or it has a `separate` step.

A test only shows one moment, though. A break that comes and goes can pass. So can a short that has no step, because the harness is held, a step was blocked or the design has changed.

### An unclear fault is inspected: proved for each part of a test

A test is split into parts that share no pin. It's proved that a fault is named only if it's in the one simplest explanation of its part, and that everything which the named faults don't explain is inspected. It's also proved that no fault is named in the wires of two connectors that look exchanged, as when their plugs are mixed up on the bench. src/explanation.stet defines these terms. A failed full test is proved to get the jobs of that diagnosis, or after a block just an inspection.

That proof has limits:

- It takes each wire's end to be in its own connector.
- Misplaced wires are compared only with other ways to misplace them, and not with breaks or shorts, even if those would be fewer. A break or a short is compared with misplaced wires alone, and with any one other break or short.
- The search for swaps, cycles and shifts isn't proved. A proved check runs on every answer, and whatever it refuses goes to an inspector.
- Explanations that span several parts are only tested, and so are the other inspections that NOTES.md lists.
- It would also hold if everything went to an inspector. That a clear fault is named is only tested, against every way to misassemble eight small designs and every mixture of up to five defects in thirteen.
- Other mistakes at the bench can still get a good harness repaired: a one-wire connector that's unplugged or exchanged, three plugs that are each in the next one's socket, or two that are exchanged while one of their wires is broken.

### No pin is reinserted too often: proved of the steps that are reported

It's proved for every route that a pin's finished and waiting reinsertions, since its connector was fitted, never exceed the limit of its harness's design. The same goes for each connector's replacements, which only a supervisor's request about a held harness can add to. A finished step is counted exactly once, and nothing else changes the counts. Every write is also checked against both limits.

A step that's done and then released or blocked isn't counted, so that can let a pin pass its limit. Looking up a connector's limit in a design is only tested. So is the rule that a harness is held only if its planned steps would pass the limit, and another plan might have fitted.

### What else is proved

- **The steps mend the faults,** on the model of a harness in src/assembly.stet. Unless the harness is held, the steps for a test, for findings or for an order can be done in turn, put no wire into an occupied pin, and change nothing else. That assumes that the faults are as diagnosed, that a shift's last pin is empty, and that no unreported wire is in a broken wire's pins. Nothing checks that findings are true or complete.
- **An order replaces just the connectors that have a worn pin,** once each.
- **A step goes to one qualified worker, in turn.** Only a claimed step can be finished, by its holder or a supervisor, and only its holder can block it. Finishing the last one queues the harness for a retest, unless findings hold it.
- **A harness gets no repair step after a block,** by any route, until findings are recorded or a full test passes it.
- **Only a supervisor changes a design,** by any route. The harness keeps its counts, and gets no step until a new full test. A change or an order that's refused changes nothing.
- **The records are true,** for every route. No design, test or finished step is changed or removed. Each new test names the design that judged it, and a harness's latest block and change of design are saved with who made them and when.

### What else is only tested

- That a repaired harness passes in the end, and that true findings are accepted. A model harness goes through every mixture of up to four defects in five designs, and through random mishaps, blocks, orders and changes of design in five more.
- That an order is accepted when it should be, the order of its steps and moves, and that a new connector leaves out a broken wire that's in a shift's way. Which pins are worn once findings withdraw an order is tested, and that some are is checked on every call.
- How a partial test is judged, what an inspection shows, and that exchanged connectors change no other part's verdict.
- When a job counts as under way, which skill each step needs, who may release one, and that a supervisor can finish one whatever has become of its holder.
- Which refusal a request gets, and how requests are read and replies are written.
- Roles, administrators, tokens, the queues and the ranking.
- Simultaneous requests, crashes and retries, data from an earlier build, and the largest designs.
