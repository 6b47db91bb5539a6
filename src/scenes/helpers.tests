// What the scenes in this folder share. A scene runs the real server on a simulated network, disk
// and clock.
import json
import time
import server/scenarios { Reply, TestClient, as_user, kill, start, wait }
import ../main
import ../names { Name }
import ../reports { Report }

// The server and its callers

pub fn with_server(scene: fn()) {
  variables = [
    "MONITOR_TOKENS=probe:token-of-probe-for-tests",
    "OPERATOR_TOKENS=olga:token-of-olga-for-tests,omar:token-of-omar-for-tests",
    "ARCHITECT_TOKENS=ada:token-of-ada-for-tests",
  ]
  scenarios.run(main.main, settings: variables, scene)
}

pub fn restart() {
  kill()
  start([])
}

pub fn client(name: Str) -> TestClient {
  as_user(name).with_header("authorization", "Bearer token-of-{name}-for-tests")
}

pub fn monitor() -> TestClient { client("probe") }

pub fn operator() -> TestClient { client("olga") }

pub fn architect() -> TestClient { client("ada") }

// The time

// Scenes begin just after 09:00 on this day.
pub fn at(time_of_day: Str) -> Moment {
  time.parse("2027-03-01T{time_of_day}Z") else panic("it isn't a time of day")
}

// `wait` drops any fraction of a millisecond, so the exact difference would fall short.
pub fn wait_until(time_of_day: Str) {
  wait(Duration.from_ms(at(time_of_day).ms() - Clock.now().ms()))
}

// Refusals

pub fn refuses(reply: Reply, parameter: Str) -> Bool {
  reply.status() == 400 and reply.text_at("field") == parameter
}

pub fn is_invalid(reply: Reply, field: Str) -> Bool {
  reply.status() == 422 and reply.text_at("field") == field
}

pub fn is_turned_down(reply: Reply, code: Str) -> Bool {
  reply.status() == 409 and reply.text_at("error") == code
}

// Reports

pub fn entry(machine: Str, state: Str, ttl_seconds: Int, date: Moment? = none) -> Text {
  var fields =
    json.object().put("machine", machine).put("state", state).put("ttl_seconds", ttl_seconds)
  if date is some(it) { fields = fields.put("observed_at", "{it}") }
  fields.finish()
}

pub const switch_down: Str = `{"machine":"switch","state":"down","ttl_seconds":300}`

pub fn batch_of(entries: [Text]) -> Text { `{"reports":[` + entries.join(",") + "]}" }

pub fn post_entries(entries: [Text]) -> Reply { monitor().post("/reports", batch_of(entries)) }

pub fn report(machines: [Str], state: Str, ttl_seconds: Int = 3600, date: Moment? = none) -> Reply {
  post_entries(machines.map(machine => entry(machine, state, ttl_seconds, date)))
}

pub fn report_as_of(time_of_day: Str, machine: Str, state: Str) -> Reply {
  report([machine], state, date: at(time_of_day))
}

// Returns "accepted", or why the report was ignored.
pub fn report_switch(state: Str, date: Moment, ttl_seconds: Int = 300) -> Text {
  receipt = report(["switch"], state, ttl_seconds, date)
  if receipt.int_at("accepted") == 1 { "accepted" } else { receipt.text_at("ignored.0.reason") }
}

pub fn last_switch_report() -> Report {
  json.decode<Report>(operator().get("/machines/switch").json_at("last_report"))
}

// Models

// Payments needs two of three databases and 1,000 tps. The databases share one switch. Statements
// needs either of two databases, which are both on db-1.
pub const bank: Str = """
  \{"types": \{
    "host": \{"kind": "machine"},
    "server": \{"kind": "machine", "measures": ["tps"]},
    "database": \{"kind": "group", "relations": \{"host": "host", "switch": "host"},
      "health": "all of host and any of switch"},
    "app": \{"kind": "service", "relations": \{"databases": "database", "servers": "server"},
      "health": "2 of databases.host and 1000 tps of servers"},
    "batch": \{"kind": "service", "relations": \{"databases": "database"},
      "health": "any of databases"}},
   "components": \{
    "db-1": \{"type": "host"}, "db-2": \{"type": "host"}, "db-3": \{"type": "host"},
    "switch": \{"type": "host"},
    "web-1": \{"type": "server", "measures": \{"tps": 700}},
    "web-2": \{"type": "server", "measures": \{"tps": 500}},
    "web-3": \{"type": "server", "measures": \{"tps": 500}},
    "ledger-a": \{"type": "database", "links": \{"host": ["db-1"], "switch": ["switch"]}},
    "ledger-b": \{"type": "database", "links": \{"host": ["db-2"], "switch": ["switch"]}},
    "ledger-c": \{"type": "database", "links": \{"host": ["db-3"], "switch": ["switch"]}},
    "archive": \{"type": "database", "links": \{"host": ["db-1"], "switch": ["switch"]}},
    "payments": \{"type": "app", "links": \{"databases": ["ledger-a", "ledger-b", "ledger-c"],
      "servers": ["web-1", "web-2", "web-3"]}},
    "statements": \{"type": "batch", "links": \{"databases": ["ledger-a", "archive"]}}}}
  """

pub const every_machine: List<Str> = ["db-1", "db-2", "db-3", "switch", "web-1", "web-2", "web-3"]

pub fn with_bank(scene: fn()) {
  with_server(() => {
    expect architect().patch("/model", bank).status() == 204
    scene()
  })
}

// The model in README.md. Payments needs two of three databases, which share one switch.
pub const example: Str = """
  \{"types": \{
    "host": \{"kind": "machine"},
    "database": \{"kind": "group", "relations": \{"host": "host", "switch": "host"},
      "health": "all of host and any of switch"},
    "app": \{"kind": "service", "relations": \{"databases": "database"},
      "health": "2 of databases.host"}},
   "components": \{
    "db-1": \{"type": "host"}, "db-2": \{"type": "host"}, "db-3": \{"type": "host"},
    "switch": \{"type": "host"},
    "ledger-a": \{"type": "database", "links": \{"host": ["db-1"], "switch": ["switch"]}},
    "ledger-b": \{"type": "database", "links": \{"host": ["db-2"], "switch": ["switch"]}},
    "ledger-c": \{"type": "database", "links": \{"host": ["db-3"], "switch": ["switch"]}},
    "payments": \{"type": "app", "links": \{"databases": ["ledger-a", "ledger-b", "ledger-c"]}}}}
  """

pub const example_machines: List<Str> = ["db-1", "db-2", "db-3", "switch"]

pub fn with_example(ttl_seconds: Int = 86_400, scene: fn()) {
  with_server(() => {
    expect architect().patch("/model", example).status() == 204
    _ = report(example_machines, "up", ttl_seconds)
    scene()
  })
}

pub fn let_payments_need(count: Str) {
  expect architect().patch("/model", example.replace("2 of", "{count} of")).status() == 204
}

pub fn edit_component(name: Str, definition: Str) -> Reply {
  architect().patch("/model", "\{\"components\": \{\"{name}\": {definition}}}")
}

// Health

pub const health_paths: List<Str> = [
  "/services", "/single-points", "/machines/db-1", "/components/db-1",
  "/components/db-1/maintenance",
]

// Each service and its health, in the order that they're listed.
pub fn overview() -> Text {
  reply = operator().get("/services")
  List
    .filled_by(reply.int_at("services.size"), i => {
      "{reply.text_at("services.{i}.name")} {reply.text_at("services.{i}.health")}"
    })
    .join(", ")
}

pub fn machines_at(reply: Reply, path: Str) -> List<Name> {
  List.filled_by(reply.int_at("{path}.size"), i => Name(reply.text_at("{path}.{i}.machine")))
}

pub fn maintenance(name: Str) -> Reply { operator().get("/components/{name}/maintenance") }

pub fn in_maintenance(machine: Str) -> Bool {
  json.decode<Bool>(operator().get("/machines/{machine}").json_at("in_maintenance"))
}

// Windows

// `hours` is like "10:00-11:00", or "-11:00" to leave the start out.
pub fn booking(name: Str, components: [Str], hours: Str, accepts: [Str] = []) -> Text {
  (starts, ends) = hours.cut('-')
  var fields = json.object().put("name", name).put("components", components.map(it => Text(it)))
  if starts != "" { fields = fields.put("starts_at", at("{starts}:00")) }
  if ends is some(it) { fields = fields.put("ends_at", at("{it}:00")) }
  if not accepts.is_empty() {
    fields = fields.put("accepts_outage", accepts.map(it => Text(it)))
  }

  fields.finish()
}

pub fn book(name: Str, components: [Str], hours: Str, accepts: [Str] = []) -> Reply {
  operator().post("/windows", booking(name, components, hours, accepts))
}

pub fn new_end(hour: Str) -> Text { json.object().put("ends_at", at("{hour}:00")).finish() }

pub fn change_end(name: Str, hour: Str) -> Reply {
  operator().patch("/windows/{name}", new_end(hour))
}

pub fn cancel(name: Str) -> Int { operator().delete("/windows/{name}").status() }

// One field of each window, as JSON, in the order that they're listed.
pub fn listed(field: Str) -> Text {
  reply = operator().get("/windows")
  List.filled_by(reply.int_at("windows.size"), i => reply.json_at("windows.{i}.{field}")).join(" ")
}

// When a refused booking would stop payments, and with which other windows.
pub fn conflict(reply: Reply) -> Text {
  expect is_turned_down(reply, "conflict") and reply.json_at("services") == `["payments"]`
  moment = reply.text_at("at").trim_prefix("2027-03-01T").trim_suffix(":00.000Z")
  "{moment} {reply.json_at("windows")}"
}

pub fn with_one_patch(scene: fn()) {
  with_example(() => {
    expect book("patch-1", ["db-1"], "10:00-11:00").status() == 201
    scene()
  })
}

pub fn with_two_patches(scene: fn()) {
  with_one_patch(() => {
    expect book("patch-2", ["db-2"], "11:00-12:00").status() == 201
    scene()
  })
}
