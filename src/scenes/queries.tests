// No route ignores part of its query.
import json
import random
import server/scenarios { anonymous }
import ../estate
import ../model { Model }
import ../names { Name }
import ../situation
import ../views
import ./helpers {
  architect, bank, batch_of, booking, every_machine, health_paths, listed, machines_at, monitor,
  operator, overview, refuses, report, switch_down, with_bank, with_example, with_two_patches,
}

with scenarios

test "a question about maintenance that a route can't answer is refused" {
  with_bank(() => {
    _ = report(every_machine, "up")
    for path in [
      "/components/db-1/maintenance?without=db-2", "/single-points?without=",
      "/services?without=db-1", "/components/payments?without=db-1", "/machines/db-1?without=db-2",
    ] {
      expect refuses(operator().get(path), "without")
    }

    expect refuses(operator().get("/single-points?withuot=db-1"), "withuot")
  })
}

test "`after` has to be a valid name, but needn't be a machine's" {
  with_bank(() => {
    _ = report(every_machine, "up")
    for after in ["db-1?without=db-2", "db-1;without=db-2", "DB-1", "%20", "a".repeat(129)] {
      expect refuses(operator().get("/single-points?after={after}"), "after")
    }

    expect machines_at(operator().get("/single-points?after=gone"), "single_points") == ["switch"]
  })
}

test "a trial edit or report is refused, and only /healthz ignores its query" {
  with_example(ttl_seconds: 300, () => {
    removal = `{"components": {"payments": null}}`
    batch = batch_of([switch_down])
    expect refuses(architect().patch("/model?dry_run=true", each(removal, "\{")), "dry_run")
    expect refuses(monitor().post("/reports?dry_run=true", each(batch, "\{")), "dry_run")
    expect refuses(operator().get("/model?type=host"), "type")
    expect anonymous().get("/healthz?x=1").status() == 200

    for (caller, status) in [(operator(), 403), (anonymous(), 401)] {
      expect caller.patch("/model?dry_run=true", removal).status() == status
      expect caller.post("/reports?dry_run=true", batch).status() == status
    }

    expect [monitor(), anonymous()].map(it => it.get("/model?type=host").status()) == [403, 401]
    expect overview() == "payments healthy"
  })
}

test "the routes for windows take no query" {
  with_two_patches(() => {
    body = booking("patch-3", ["db-3"], "12:00-13:00")
    expect refuses(operator().get("/windows?open=true"), "open")
    expect refuses(operator().post("/windows?dry_run=true", body), "dry_run")
    expect refuses(operator().delete("/windows/patch-1?dry_run"), "dry_run")
    expect listed("name") == `"patch-1" "patch-2"`
  })
}

test "a caller's token and role are checked before the query" {
  with_bank(() => {
    callers = [monitor(), operator(), architect(), anonymous()]
    query = each("without=", "without=db-1&withuot=db-2")
    for path in health_paths {
      expect callers.map(caller => caller.get("{path}?{query}").status()) == [403, 400, 400, 401]
    }

    expect callers.map(caller => caller.get("/services?without=db-1").status())
      == [403, 400, 400, 401]
  })
}

// `sent` is how it's spelled in the query. `is_valid` says whether /single-points takes it.
data Parameter { name: Text, value: Text, sent: Text, is_valid: Bool }

fn draw_parameter(edit rng: random.Rng) -> Parameter {
  (meant, usual) = [("without", "db-3"), ("after", "db-1"), ("limit", "1")][rng.below(3)]
  slips: List<Text> = [meant.upper_ascii(), meant[1..], "{meant}[]", "{meant} ", "?{meant}", "é"]
  name: Text = if rng.chance(0.8) { meant } else { slips[rng.below(slips.size)] }
  value = if rng.chance(0.8) { usual } else { "" }
  escaped = name.bytes.map(byte => "%{byte.hex(2)}").join("")
  key = if rng.chance(0.8) { name.percent_encode() } else { escaped }
  sent = if value == "" and rng.chance(0.5) { key } else { "{key}={value}" }
  Parameter { name, value, sent, is_valid: name == meant and (value != "" or name == "after") }
}

fn single_points_when_all_up(query: [Parameter]) -> views.SinglePoints {
  asked = Map.of(query, it => (it.name, it.value))
  situation = situation.observe(estate.compile(json.decode<Model>(bank)), _ => :up)
  during = if asked.get("without") is some(name) {
    situation.without([Name(name)])
  } else {
    situation
  }

  views.single_points(during, asked.get("after") else "", asked.get("limit")?.to_int() else 100)
}

test "a health route answers all of its query, or names a part that it refuses" (seed: u64) {
  with_bank(() => {
    _ = report(every_machine, "up")
    var rng = random.new(seed)
    for _ in 0..10 {
      query = List.filled_by(rng.below(4), _ => draw_parameter(edit rng))
      for path in health_paths {
        reply = operator().get("{path}?{query.map(it => it.sent).join("&")}")
        wrong = query.filter(it => {
          path != "/single-points" or not it.is_valid or query.count(one => one.name == it.name) > 1
        })

        if not wrong.is_empty() {
          expect wrong.any(it => refuses(reply, it.name))
        } else if path == "/single-points" {
          expect reply.body == json.encode(single_points_when_all_up(query))
        } else {
          expect reply.status() == 200
        }
      }
    }
  })
}
