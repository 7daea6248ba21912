// Takes the largest designs, with the longest names, through the built server, and then kills it.
import exec
import json
import random
import settings
import unix
import web

const connector_count = 20
const pins_each = 250

type Groups = List<List<Text>>

fn connector(index: Int) -> Text { "{index}".pad_start(40, 'J') }

fn pin(connector_index: Int, index: Int) -> Text { "{connector(connector_index)}.{index + 1}" }

// The connectors are taken `width` at a time, and a group joins one pin of each. `place` says where
// the end that belongs in a connector's pin has been put.
fn assemble(width: Size, place: fn(Int, Int) -> Int) -> Groups {
  var groups = Groups()
  for bundle in 0..connector_count / width {
    for index in 0..pins_each {
      first = bundle * width
      groups.push(List.filled_by(width, i => pin(first + i, place(first + i, index))))
    }
  }

  groups
}

fn scrambled(width: Size) -> Groups {
  var rng = random.new(1), orders = List.filled(connector_count, List.filled_by(pins_each, i => i))
  for edit order in orders { rng.shuffle(edit order) }
  assemble(width, (at, index) => orders[at][index])
}

fn start() -> exec.Child {
  program = settings.program("PROGRAM") else panic("PROGRAM isn't set")
  options = exec.Start {
    output: :pipe,
    error: :inherit,
    env: [
      exec.Variable { name: "ADMIN_NAME", value: "admin" },
      exec.Variable { name: "ADMIN_PASSWORD", value: "admin long password" },
    ],
    overrides: exec.any_environment(),
  }

  :started(server) = exec.start(program, options) else panic("the server didn't start")
  if Exec.stream(server, :output)?.next() is none { panic("the server didn't start") }
  server
}

fn send(client: web.Client, method: Str, path: Url, body: Str = "") -> json.Tree {
  began = Clock.monotonic()
  reply = client.request(path, web.Request { method, body: :bytes("application/json", body) })
  Console.print(
    "{method} {Str(path)}: {body.size} bytes in, {reply.body.size} out, {Clock.monotonic() - began}"
  )
  json.decode<json.Tree>(reply.body)
}

fn log_in(name: Str) -> web.Client {
  url = settings.url("URL") else panic("URL isn't set")
  var client = web.Client { site: web.site(url) }
  login = json.object().put("name", name).put("password", "{name} long password").finish()
  client.auth =
    web.bearer_from_secret(send(client, "POST", "/login", login).at("token").text(), url)
  client
}

fn hire(role: Str) -> web.Client {
  person = json.object()
    .put("name", role)
    .put("password", "{role} long password")
    .put("role", role)
    .put("skills", ["inspect", "repin", "rewire", "crimp"])
    .finish()
  _ = send(log_in("admin"), "POST", "/people", person)
  log_in(role)
}

// Returns the harness.
fn run_test(bench: web.Client, serial: Str, groups: Groups) -> json.Tree {
  report = json.object().put("scope", "full").put("groups", groups).finish()
  send(bench, "POST", "/harnesses/{serial}/tests", report).at("harness").tree()
}

fn job_count(harness: json.Tree) -> Int { harness.at("jobs").decode<List<json.RawJson>>().size }

// Enters a design, and registers a harness of the same name.
fn enter(
  engineer: web.Client,
  bench: web.Client,
  name: Str,
  connectors: Map<Text, Int>,
  groups: Groups,
  reinsertion_limit: Int = 3,
) {
  design = json.object()
    .put("connectors", connectors)
    .put("groups", groups)
    .put("reinsertion_limit", reinsertion_limit)
    .put("replacement_limits", Map.of(connectors.keys(), key => (key, 1)))
    .finish()
  _ = send(engineer, "PUT", "/designs/{name}", design)
  _ = send(
    bench,
    "POST",
    "/harnesses",
    json.object().put("serial", name).put("design", name).finish(),
  )
}

fn try_design(engineer: web.Client, bench: web.Client, worker: web.Client, name: Str, width: Size) {
  right = assemble(width, (_, index) => index)
  connectors = Map.of_pairs(List.filled_by(connector_count, i => (connector(i), pins_each)))
  enter(engineer, bench, name, connectors, right)

  every_pin = right.flat_map(group => group)
  if run_test(bench, name, right).at("status").text() != "passed" { panic("a good harness failed") }
  partial =
    json.object().put("scope", "partial").put("probed", every_pin).put("groups", right).finish()
  _ = send(bench, "POST", "/harnesses/{name}/tests", partial)

  if width == connector_count { try_certain_tangle(bench, name) }
  rotated =
    assemble(width, (at, index) => if at % width == 0 { (index + 1) % pins_each } else { index })
  nearly_all_open = right.filter(group => group[0].ends_with(".1"))
  wrong_ones: List<Groups> = [[], nearly_all_open, [every_pin], rotated, scrambled(width)]
  for wrong in wrong_ones {
    if run_test(bench, name, wrong).at("status").text() != "in_rework" {
      panic("a bad harness got no jobs")
    }
  }

  // The inspector finds every wire both misplaced and broken.
  job = send(worker, "GET", "/harnesses/{name}").at("jobs").item(0).tree()
  step = job.at("steps").item(0).at("step").int()
  var faults = job.at("inspection").at("candidates").item(0).decode<List<json.RawJson>>()
  for group in job.at("inspection").at("mismatch").at("expected").decode<Groups>() {
    faults.push(
      json.decode<json.RawJson>(json.object().put("type", "break").put("pins", group).finish())
    )
  }

  _ = send(worker, "POST", "/harnesses/{name}/steps/{step}/claim")
  _ = send(
    worker,
    "POST",
    "/harnesses/{name}/steps/{step}/findings",
    json.object().put("faults", faults).finish(),
  )
  for verb in ["claim", "release", "claim", "finish"] {
    _ = send(worker, "POST", "/harnesses/{name}/steps/{step + 1}/{verb}")
  }

  for verb in ["claim", "blocked"] {
    _ = send(worker, "POST", "/harnesses/{name}/steps/{step + 2}/{verb}")
  }

  for wrong in wrong_ones {
    if job_count(run_test(bench, name, wrong)) != 1 { panic("a blocked harness got repairs") }
  }

  for history in ["tests", "steps"] { _ = send(worker, "GET", "/harnesses/{name}/{history}") }
  _ = send(worker, "GET", "/designs/{name}")
}

// Half of the connectors are scrambled, but the others show which splice is which.
fn try_certain_tangle(bench: web.Client, serial: Str) {
  var rng = random.new(2), orders = List.filled(connector_count, List.filled_by(pins_each, i => i))
  for at in 0..connector_count / 2 { rng.shuffle(edit orders[at]) }
  harness = run_test(bench, serial, assemble(connector_count, (at, index) => orders[at][index]))
  if json.encode(harness).contains(`"inspection"`) { panic("certain faults went to an inspector") }
}

// Each wire has connectors of its own. Half are open and the rest are crossed, so that every break
// is compared with every unexplained route.
fn try_many_routes(engineer: web.Client, bench: web.Client) {
  wires = connector_count * pins_each / 2
  connectors = Map.of_pairs(List.filled_by(2 * wires, i => (connector(i), 1)))
  right: Groups = List.filled_by(wires, i => [pin(2 * i, 0), pin(2 * i + 1, 0)])
  enter(engineer, bench, "routes", connectors, right)

  crossed: Groups = List.filled_by(wires / 2, i => [pin(2 * i + 1, 0), pin((2 * i + 2) % wires, 0)])
  if job_count(run_test(bench, "routes", crossed)) != wires / 2 + 1 {
    panic("the breaks weren't all named")
  }
}

// Each bundle's far end is in another's socket, which would otherwise be 1,250 certain swaps.
fn try_exchanged_plugs(engineer: web.Client, bench: web.Client) {
  half = pins_each / 2
  var connectors = Map<Text, Int>(), right = Groups(), misplugged = Groups()
  for hub in 0..30 by 3 {
    for i, count in [pins_each, half, half] { connectors[connector(hub + i)] = count }
    for index in 0..pins_each {
      right.push([pin(hub, index), pin(hub + 1 + index / half, index % half)])
      misplugged.push([pin(hub, index), pin(hub + 2 - index / half, index % half)])
    }
  }

  enter(engineer, bench, "plugs", connectors, right)
  if job_count(run_test(bench, "plugs", misplugged)) != 1 { panic("a good harness got repairs") }
}

// In these, every connector is like every other, so any two might be exchanged.
fn try_many_alike(engineer: web.Client, bench: web.Client) {
  count = connector_count * pins_each / 3
  connectors = Map.of_pairs(List.filled_by(count, i => (connector(i), 3)))
  var buses: Groups = List.filled_by(3, index => List.filled_by(count, i => pin(i, index)))
  enter(engineer, bench, "buses", connectors, buses)
  for index in 0..3 { _ = buses[index].remove(count - 1 - index) }
  if job_count(run_test(bench, "buses", buses)) != 3 { panic("the breaks weren't all named") }

  enter(engineer, bench, "jumpers", connectors, List.filled_by(count, i => [pin(i, 0), pin(i, 1)]))
  slipped: Groups = List.filled_by(count, i => [pin(i, 0), pin(i, 2)])
  if job_count(run_test(bench, "jumpers", slipped)) != count {
    panic("the shifts weren't all named")
  }
}

// Every wire touches a neighbor.
fn try_many_shorts(engineer: web.Client, bench: web.Client) {
  right = assemble(2, (_, index) => index)
  connectors = Map.of_pairs(List.filled_by(connector_count, i => (connector(i), pins_each)))
  enter(engineer, bench, "shorts", connectors, right)

  touching: Groups = List.filled_by(right.size / 2, i => right[2 * i] + right[2 * i + 1])
  if job_count(run_test(bench, "shorts", touching)) != touching.size {
    panic("the shorts weren't all named")
  }

  report = json.object().put("scope", "full").put("groups", right).finish()
  retest = web.Request { method: "POST", body: :bytes("application/json", report) }
  :response(reply) = bench.send("/harnesses/shorts/tests", retest) else panic("there was no reply")
  if reply.status != 409 or not reply.body.contains("short_waiting") {
    panic("a test didn't wait for the shorts")
  }
}

// Orders new connectors for a held harness, and fits the first. Returns the harness as ordered.
fn order(supervisor: web.Client, worker: web.Client, serial: Str) -> json.Tree {
  ordered = send(supervisor, "POST", "/harnesses/{serial}/replace-connectors")
  step = ordered.at("jobs").item(0).at("steps").item(0).at("step").int()
  for verb in ["claim", "finish"] {
    _ = send(worker, "POST", "/harnesses/{serial}/steps/{step}/{verb}")
  }

  ordered
}

// One order has the most connectors, and the other has the fullest.
fn try_orders(engineer: web.Client, bench: web.Client, worker: web.Client, supervisor: web.Client) {
  count = connector_count * pins_each / 2
  small = Map.of_pairs(List.filled_by(count, i => (connector(i), 2)))
  enter(
    engineer,
    bench,
    "bus",
    small,
    [List.filled_by(count, i => pin(i, 0))],
    reinsertion_limit: 0,
  )
  _ = run_test(bench, "bus", [List.filled_by(count, i => pin(i, min(i, 1)))])
  if job_count(order(supervisor, worker, "bus")) != 2 * (count - 1) {
    panic("not every shift got a connector")
  }

  large = Map.of_pairs(List.filled_by(connector_count, i => (connector(i), pins_each)))
  right = assemble(connector_count, (_, index) => index)
  enter(engineer, bench, "tangle", large, right, reinsertion_limit: 0)
  try_certain_tangle(bench, "tangle")
  if json.encode(order(supervisor, worker, "tangle")).count("reterminate") != connector_count / 2 {
    panic("not every scrambled connector is replaced")
  }
}

// Moves a harness to a copy of its design. Returns the harness.
fn revise(engineer: web.Client, supervisor: web.Client, serial: Str) -> json.Tree {
  current = send(engineer, "GET", "/harnesses/{serial}").at("design").text()
  revision = "{current}-b"
  _ = send(
    engineer,
    "PUT",
    "/designs/{revision}",
    json.encode(send(engineer, "GET", "/designs/{current}")),
  )
  change = json.object().put("design", revision).finish()
  send(supervisor, "POST", "/harnesses/{serial}/change-design", change)
}

// These have the most connectors, the fullest ones and the longest order.
fn try_design_changes(engineer: web.Client, bench: web.Client, supervisor: web.Client) {
  for serial in ["routes", "tangle", "bus"] {
    if job_count(revise(engineer, supervisor, serial)) != 0 { panic("a job outlasted its design") }
    if serial == "tangle" { try_certain_tangle(bench, serial) }

    right = send(bench, "GET", "/designs/{serial}").at("groups").decode<Groups>()
    _ = run_test(bench, serial, right)
    if revise(engineer, supervisor, serial).at("status").text() != "passed" {
      panic("a pass was lost to a design that joins the same pins")
    }
  }
}

fn main() {
  var server = start()
  (engineer, bench, worker) = (hire("engineer"), hire("bench"), hire("worker"))
  try_design(engineer, bench, worker, "wires", width: 2)
  try_design(engineer, bench, worker, "splices", width: connector_count)
  try_many_routes(engineer, bench)
  try_exchanged_plugs(engineer, bench)
  try_many_alike(engineer, bench)
  try_many_shorts(engineer, bench)
  supervisor = hire("supervisor")
  try_orders(engineer, bench, worker, supervisor)
  try_design_changes(engineer, bench, supervisor)
  queue = send(worker, "GET", "/steps")

  _ = exec.stop(server, :kill, 0s)
  server = start()
  if send(worker, "GET", "/steps") != queue { panic("the queue was lost") }
  _ = send(supervisor, "GET", "/faulty-pins?limit=200")
  _ = send(supervisor, "POST", "/harnesses/wires/scrap")

  // On Windows, :term is a kill.
  stopped = exec.stop(server, :term, 10s)
  if stopped is not :exited(0) and Process.system() is not :windows {
    panic("the server didn't stop cleanly")
  }
}
