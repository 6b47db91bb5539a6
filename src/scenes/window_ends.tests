// Changing when a window ends.
import json
import tasks
import time
import server/scenarios { anonymous, move_clock, power_loss, set_disk_fault, start }
import ./helpers {
  architect, at, book, cancel, change_end, client, conflict, in_maintenance, is_invalid,
  let_payments_need, listed, maintenance, monitor, new_end, operator, refuses, report, restart,
  wait_until, with_example, with_one_patch,
}

with scenarios

test "any operator may change a window's end, which changes nothing else and survives a power failure" {
  with_one_patch(() => {
    reply = client("omar").patch("/windows/patch-1", new_end("11:30"))
    expect reply.status() == 200 and reply.text_at("name") == "patch-1"
    expect reply.json_at("components") == `["db-1"]` and reply.text_at("booked_by") == "olga"
    expect time.parse(reply.text_at("starts_at")) == at("10:00:00")
    expect time.parse(reply.text_at("ends_at")) == at("11:30:00")
    expect ["accepts_outage", "conflicts", "at_risk"].all(field => reply.json_at(field) == "[]")

    again = client("omar").patch("/windows/patch-1", new_end("11:30"))
    expect again.status() == 200 and again.body == reply.body
    expect operator().get("/windows").json_at("windows") == "[{reply.body}]"
    power_loss()
    start([])
    expect operator().get("/windows").json_at("windows") == "[{reply.body}]"
  })
}

test "an open window stays open until its later end, and then can't be changed" {
  with_example(() => {
    expect book("urgent", ["db-1"], "09:00-09:30").status() == 201
    wait_until("09:20:00")
    expect time.parse(change_end("urgent", "10:00").text_at("starts_at")) == at("09:00:00")
    wait_until("09:45:00")
    expect in_maintenance("db-1") and maintenance("db-2").json_at("windows") == `["urgent"]`
    wait_until("10:00:00")
    expect listed("name") == "" and change_end("urgent", "11:00").status() == 404
    expect listed("name") == ""
  })
}

test "an open window may end earlier, but only after now" {
  with_example(() => {
    expect book("long", ["db-1"], "08:00-12:00").status() == 201
    expect is_invalid(change_end("long", "08:30"), "ends_at")
    expect change_end("long", "09:15").status() == 200
    wait_until("09:14:00")
    expect is_invalid(change_end("long", "09:14"), "ends_at") and in_maintenance("db-1")
    wait_until("09:15:00")
    expect not in_maintenance("db-1")
  })
}

test "a window accepts its outages until its new end" {
  with_example(() => {
    expect book("net", ["switch"], "10:00-11:00", ["payments"]).status() == 201
    reply = change_end("net", "12:00")
    expect reply.status() == 200 and reply.json_at("accepts_outage") == `["payments"]`
    expect reply.json_at("conflicts") == "[]"
  })
}

test "a change of an end is warned of what's at risk" {
  with_one_patch(() => {
    _ = report(["db-3"], "down")
    reply = change_end("patch-1", "12:00")
    expect reply.status() == 200 and reply.json_at("at_risk") == `["payments"]`
  })
}

test "one of 500 windows can be changed, and the others keep their ends" {
  set_time_limit(120s)
  with_example(() => {
    for i in 0..500 {
      expect book("patch-{i}", ["db-1"], "10:00-11:00").status() == 201
    }

    expect change_end("patch-0", "12:00").status() == 200
    ends = [at("12:00:00")] + List.filled(499, at("11:00:00"))
    expect listed("ends_at") == ends.map(it => json.encode(it)).join(" ")
  })
}

test "a change of an end is refused for the first of its faults, and saves nothing" {
  with_one_patch(() => {
    before = operator().get("/windows").body
    valid = new_end("12:00")
    callers = [monitor(), architect(), anonymous()]
    expect callers.map(it => it.patch("/windows/patch-1", valid).status()) == [403, 403, 401]
    expect operator().patch("/windows/Patch-1?notify=true", "\{").status() == 404

    for path in ["/windows/patch-1", "/windows/patch-9"] {
      expect refuses(operator().patch("{path}?notify=true", valid), "notify")
      for body in [
        "",
        "\{",
        `{}`,
        `{"ends_at": null}`,
        `{"ends_at": "12:00"}`,
        `{"ends_at": "9999-12-31T19:00:00-05:00"}`,
        `{"ends_at": "2027-03-01T12:00:00Z", "starts_at": "2027-03-01T10:00:00Z"}`,
        `{"ends_at": "2027-03-01T12:00:00Z", "name": "patch-1"}`,
      ] {
        expect operator().patch(path, body).status() == 400
      }
    }

    expect ["12:00", "08:00"].all(hour => change_end("patch-9", hour).status() == 404)
    for hour in ["10:00", "09:30"] {
      reply = change_end("patch-1", hour)
      expect is_invalid(reply, "ends_at") and reply.text_at("error") == "invalid_window"
    }

    expect operator().get("/windows").body == before
    restart()
    expect operator().get("/windows").body == before
  })
}

test "sending the end that a window has needs no write" {
  with_one_patch(() => {
    set_disk_fault(:full)
    expect change_end("patch-1", "11:00").status() == 200
    expect change_end("patch-1", "12:00").status() == 507
    expect listed("ends_at") == json.encode(at("11:00:00"))
  })
}

test "an ended window comes back with the clock, even if another's end was changed meanwhile" {
  with_one_patch(() => {
    expect book("first", ["db-2"], "-09:30").status() == 201
    wait_until("09:30:00")
    expect change_end("patch-1", "12:00").status() == 200
    move_clock(each(-30s, -10m))
    expect listed("name") == `"first" "patch-1"`
    expect change_end("first", "09:45").status() == 200
  })
}

test "a later end can't stop payments, but may reach the start of the next window" {
  with_one_patch(() => {
    expect book("patch-2", ["db-2"], "11:30-12:30").status() == 201
    before = operator().get("/windows").body
    expect conflict(change_end("patch-1", each("11:31", "23:00"))) == `11:30 ["patch-2"]`
    restart()
    expect operator().get("/windows").body == before
    expect change_end("patch-1", "11:30").status() == 200
  })
}

fn with_excused_pair(scene: fn()) {
  with_example(() => {
    expect book("net", ["switch"], "10:00-11:00", ["payments"]).status() == 201
    expect book("both", ["db-1", "db-2"], "10:15-10:45").status() == 201
    scene()
  })
}

test "a later end can't outlast the window that accepts its outage" {
  with_excused_pair(() => {
    expect conflict(change_end("both", "11:15")) == "11:00 []"
    expect change_end("net", "11:15").status() == 200
    expect change_end("both", "11:15").status() == 200
  })
}

test "an earlier end is taken even if it leaves another window with a conflict" {
  with_excused_pair(() => {
    expect change_end("net", "10:30").status() == 200
    expect listed("conflicts") == `[] ["payments"]`
  })
}

test "a window with a conflict may have any end that adds no outage" {
  with_excused_pair(() => {
    expect cancel("net") == 204
    expect conflict(change_end("both", "11:00")) == "10:45 []"
    expect book("net", ["switch"], "10:30-11:00", ["payments"]).status() == 201
    for hour in ["10:45", "10:30", "11:00"] {
      reply = change_end("both", hour)
      expect reply.status() == 200 and reply.json_at("conflicts") == `["payments"]`
    }
  })
}

test "a later end may run into an outage that the other windows cause without it" {
  with_excused_pair(() => {
    expect book("early", ["db-3"], "09:30-10:00").status() == 201 and cancel("net") == 204
    reply = change_end("early", "12:00")
    expect reply.status() == 200 and reply.json_at("conflicts") == `["payments"]`
  })
}

test "of a later end and a booking that conflict, only one is saved" {
  with_one_patch(() => {
    statuses = simulate(only: [], () => tasks.map_index(2, i => {
      reply = if i == 0 {
        change_end("patch-1", "12:00")
      } else {
        book("patch-2", ["db-2"], "11:00-12:00")
      }

      reply.status()
    }))

    expect statuses == [200, 409] or statuses == [409, 201]
  })
}

test "a change of an end doesn't bring back a window that's cancelled at the same time" {
  with_one_patch(() => {
    statuses = simulate(only: [], () => tasks.map_index(2, i => {
      if i == 0 { change_end("patch-1", "12:00").status() } else { cancel("patch-1") }
    }))

    expect statuses == [200, 204] or statuses == [404, 204]
    expect listed("name") == ""
  })
}

test "whatever fails, two later ends that conflict aren't both saved, and one is kept once acknowledged" {
  with_example(() => {
    let_payments_need("any")
    for i, hours in ["10:00-11:00", "10:00-11:00", "11:00-12:00"] {
      expect book("patch-{i}", ["db-{i + 1}"], hours).status() == 201
    }

    replies = simulate(() => tasks.map_index(2, i => change_end("patch-{i}", "12:00")))
    expect listed("conflicts") == "[] [] []"
    for i, reply in replies {
      if reply.end is :status(200) {
        expect time.parse(operator().get("/windows").text_at("windows.{i}.ends_at"))
          == at("12:00:00")
      }
    }
  })
}
