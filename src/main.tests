// Who may call each route, and a search for requests that break a rule. The other tests of the
// whole server are in scenes/, by subject.
import server/access_test { Customer }
import server/request_search
import server/scenarios { anonymous }
import ./scenes/helpers {
  architect, bank, book, booking, cancel, change_end, client, edit_component, health_paths, monitor,
  operator, report, with_bank, with_server, with_two_patches,
}

with scenarios

test "only a monitor may report" {
  with_bank(() => {
    statuses = [monitor(), operator(), architect(), client("eve"), anonymous()].map(
      caller => caller.post("/reports", `{"reports":[]}`).status()
    )
    expect statuses == [200, 403, 403, 401, 401]
  })
}

test "operators and architects may read the model, and only architects may edit it" {
  with_bank(() => {
    callers = [monitor(), operator(), architect(), anonymous()]
    expect callers.map(caller => caller.get("/model").status()) == [403, 200, 200, 401]
    expect callers.map(caller => caller.patch("/model", "\{}").status()) == [403, 403, 204, 401]
  })
}

test "only operators and architects see health" {
  with_bank(() => {
    callers = [monitor(), operator(), architect(), anonymous()]
    for path in health_paths {
      expect callers.map(caller => caller.get(path).status()) == [403, 200, 200, 401]
    }
  })
}

test "operators book and cancel, and architects may list too" {
  with_two_patches(() => {
    callers = [monitor(), architect(), anonymous(), operator()]
    body = booking("patch-3", ["db-3"], "12:00-13:00")
    expect callers.map(it => it.post("/windows", body).status()) == [403, 403, 401, 201]
    expect callers.map(it => it.delete("/windows/patch-1").status()) == [403, 403, 401, 204]
    expect callers.map(it => it.get("/windows").status()) == [403, 200, 401, 200]
    expect callers.map(it => it.get("/windows?open=true").status()) == [403, 400, 401, 400]

    expect client("omar").delete("/windows/patch-3").status() == 204
    expect client("omar").post("/windows", body).text_at("booked_by") == "omar"
  })
}

fn set_up_staff(name: Str) -> Customer {
  expect architect().patch("/model", bank).status() == 204
  expect edit_component("{name}-1", `{"type": "host"}`).status() == 204
  for kind in ["group", "service"] {
    definition = """
      \{"types": \{"rack": \{"kind": "{kind}", "relations": \{"hosts": "host"},
        "measures": ["tps"], "health": "any of hosts"}},
       "components": \{"rack-1": \{"type": "rack", "links": \{"hosts": ["db-1"]},
        "measures": \{"tps": 5}}}}
      """
    expect architect().patch("/model", definition).status() == 204
  }

  _ = report(["db-1", "db-2", "switch"], "up")
  expect book("{name}-patch", ["db-2"], "08:00-23:00", ["statements"]).status() == 201
  expect book("{name}-swap", ["web-2"], "10:00-11:00").status() == 201
  expect change_end("{name}-swap", "11:30").status() == 200
  expect cancel("{name}-swap") == 204
  for path in ["/machines/db-1", "/components/payments", "/components/db-1/maintenance"] {
    expect operator().get(path).status() == 200
  }

  Customer {
    people: [architect(), operator(), monitor()],
    refused: [
      (architect(), "/reports"),
      (architect(), "POST PATCH DELETE /windows/*"),
      (operator(), "POST PUT PATCH DELETE /* except /windows/*"),
      (monitor(), "/* except /reports /healthz"),
    ],
  }
}

// This finds each route by itself, including any that's added later. All staff share one model.
test "each role is kept to its own routes" {
  set_time_limit(5m)
  access_test.run(with_server, set_up_staff, [:shared("/*")])
}

test "no sequence of requests breaks a rule or causes a panic" (seed: request_search.Seed) {
  request_search.run(with_server, seed, set_up_staff)
}
