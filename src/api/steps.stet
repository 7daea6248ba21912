// The workers' queue of repair steps.
import error
import json { Json }
import server/http { Request, Response, SignedIn }
import server/verbs { Verbs }
import ./designs { whole_harness }
import ./editing { edit_harness }
import ./paging { Page, Wanted }
import /src/access
import /src/fault { Fault }
import /src/harness { Harness }
import /src/repair { Action }
import /src/rework { Requester, Worker }
import /src/roles { Skill }
import /src/state { database, State }
import /src/wiring { Name }

pub fn add_routes(edit router: http.Router<Text>) {
  router.read("GET /steps", list_ready)
  router.read("GET /steps/mine", list_claimed)
  router.write("POST /harnesses/:serial/steps/:number/claim", claim_step)
  router.write("POST /harnesses/:serial/steps/:number/release", release_step)
  router.write("POST /harnesses/:serial/steps/:number/finish", finish_repair)
  router.write("POST /harnesses/:serial/steps/:number/blocked", block_step)
  router.with(whole_harness, group => {
    group.write("POST /harnesses/:serial/steps/:number/findings", finish_inspection)
  })

  router.read("GET /harnesses/:serial/steps", list_finished)
}

data QueuedStep is Json { serial: Text, design: Text, step: Int, skill: Skill, action: Action }

fn next_step_of(serial: Str, harness: Harness) -> QueuedStep {
  step = harness.rework.steps.first() else panic("a harness that's in a queue has a step")
  QueuedStep {
    serial,
    design: harness.design,
    step: step.number,
    skill: step.action.skill(),
    action: step.action,
  }
}

// The steps that the caller could claim now. The harness that has been in rework longest is first.
fn list_ready(caller: SignedIn<Text>, request: Request, wanted: Wanted) -> Page<QueuedStep> {
  database.read(request, state => {
    worker = access.permit(state, caller.id, :do_steps)
    rows = state.harnesses.all_by(it => it.ready)
    Page.of(rows.page<QueuedStep>(wanted.from, wanted.limit, (serial, harness) => {
      step = next_step_of(serial, harness)
      if worker.skills.has(step.skill) { step } else { none }
    }))
  })
}

fn list_claimed(caller: SignedIn<Text>, request: Request, wanted: Wanted) -> Page<QueuedStep> {
  database.read(request, state => {
    _ = access.permit(state, caller.id, :do_steps)
    rows = state.harnesses.all_with_key(it => it.holder, caller.id)
    Page.of(
      rows.page(wanted.from, wanted.limit, (serial, harness) => next_step_of(serial, harness))
    )
  })
}

fn worker_for(state: State, id: Str) -> Worker {
  person = access.permit(state, id, :do_steps)
  Worker { id, name: person.name, skills: person.skills }
}

fn requester_for(state: State, id: Str) -> Requester {
  person = access.permit(state, id, :finish_or_release)
  if person.role == :supervisor { :supervisor(person.name) } else { :worker(worker_for(state, id)) }
}

fn claim_step(caller: SignedIn<Text>, request: Request, serial: Name, number: Int) -> Response {
  database.write(request, caller, (state, tx) => {
    worker = worker_for(state, tx.user_id)
    edit_harness(edit state.harnesses, serial, harness => {
      harness.claim_step(number, worker, tx.now)
    })
  })
}

fn release_step(caller: SignedIn<Text>, request: Request, serial: Name, number: Int) -> Response {
  database.write(request, caller, (state, tx) => {
    by = requester_for(state, tx.user_id)
    edit_harness(edit state.harnesses, serial, harness => harness.release_step(number, by))
  })
}

fn block_step(caller: SignedIn<Text>, request: Request, serial: Name, number: Int) -> Response {
  database.write(request, caller, (state, tx) => {
    _ = access.permit(state, tx.user_id, :do_steps)
    edit_harness(edit state.harnesses, serial, harness => {
      harness.block_step(number, tx.user_id, tx.now)
    })
  })
}

fn finish_repair(caller: SignedIn<Text>, request: Request, serial: Name, number: Int) -> Response {
  database.write(request, caller, (state, tx) => {
    by = requester_for(state, tx.user_id)
    edit_harness(edit state.harnesses, serial, harness => {
      done = harness.finish_repair(number, by, tx.now)
      state.finished_steps.insert((serial, number), done)
    })
  })
}

data Findings is Json { faults: List<Fault> }

fn finish_inspection(
  caller: SignedIn<Text>,
  request: Request,
  serial: Name,
  number: Int,
  findings: Findings,
) -> Response {
  database.write(request, caller, (state, tx) => {
    worker = worker_for(state, tx.user_id)
    edit_harness(edit state.harnesses, serial, harness => {
      done = harness.finish_inspection(number, worker, findings.faults, tx.now)
      state.finished_steps.insert((serial, number), done)
      state.pin_faults.add(serial, harness, findings.faults)
    })
  })
}

data FinishedView is Json {
  step: Int,
  action: Action,
  worker: Text,
  finished_by: Text?,
  at: Moment,
  found: List<Fault>?,
}

fn list_finished(
  caller: SignedIn<Text>,
  request: Request,
  serial: Name,
  wanted: Wanted,
) -> Page<FinishedView> {
  database.read(request, state => {
    _ = access.permit(state, caller.id, :look)
    if not state.harnesses.has(serial) { fail error.not_found() }
    rows = state.finished_steps.all().under(serial)
    Page.of(rows.page(wanted.from, wanted.limit, ((_, step), done) => {
      FinishedView {
        step,
        action: done.action,
        worker: done.worker,
        finished_by: done.finished_by,
        at: done.at,
        found: done.found,
      }
    }))
  })
}
