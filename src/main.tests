// These tests run the real server on a simulated network, disk and clock.
import json
import server/scenarios { Reply, TestClient, anonymous, as_user, kill, start }

with scenarios

fn with_server(scene: fn()) {
  variables = [
    "MONITOR_TOKENS=probe:token-of-probe-for-tests",
    "OPERATOR_TOKENS=olga:token-of-olga-for-tests",
    "ARCHITECT_TOKENS=ada:token-of-ada-for-tests",
  ]
  scenarios.run(main, settings: variables, scene)
}

fn client(name: Str) -> TestClient {
  as_user(name).with_header("authorization", "Bearer token-of-{name}-for-tests")
}

fn monitor() -> TestClient { client("probe") }
fn operator() -> TestClient { client("olga") }
fn architect() -> TestClient { client("ada") }

// Scenes begin just after 09:00 on this day.
fn report_as_of(time: Str, machine: Str, state: Str) -> Reply {
  fields = json.object().put("machine", machine).put("state", state).put("ttl_seconds", 3600)
  report = fields.put("observed_at", "2027-03-01T{time}Z").finish()
  monitor().post("/reports", `{"reports":[` + report + "]}")
}

test "a late report doesn't replace a newer one, even after a crash" {
  with_server(() => {
    expect report_as_of("08:59:00", "db-1", "down").int_at("accepted") == 1
    kill()
    start([])
    expect report_as_of("08:58:00", "db-1", "up").text_at("ignored.0.reason") == "superseded"
    expect report_as_of("08:59:30", "db-1", "up").int_at("accepted") == 1
  })
}

test "a monitor's clock may be a little ahead, but not far" {
  with_server(() => {
    expect report_as_of("09:00:50", "db-1", "up").int_at("accepted") == 1
    expect report_as_of("09:02:00", "db-1", "up").text_at("ignored.0.reason") == "from_the_future"
  })
}

test "a report has to expire" {
  with_server(() => {
    for ttl in ["", `,"ttl_seconds":0`, `,"ttl_seconds":604801`] {
      body = `{"reports":[{"machine":"db-1","state":"up"` + ttl + "}]}"
      expect monitor().post("/reports", body).status() == 400
    }
  })
}

test "only a monitor may report" {
  with_server(() => {
    statuses = [monitor(), operator(), architect(), client("eve"), anonymous()].map(
      caller => caller.post("/reports", `{"reports":[]}`).status()
    )
    expect statuses == [200, 403, 403, 401, 401]
  })
}
