// Booking, listing and cancelling windows.
import json
import time
import server/scenarios { move_clock, power_loss, start }
import ./helpers {
  at, book, booking, cancel, is_invalid, is_turned_down, listed, operator, refuses, restart,
  wait_until, with_bank, with_example, with_two_patches,
}

with scenarios

test "a booking is answered with its window, whose lists are sorted and have no repeats" {
  with_bank(() => {
    accepted = ["statements", "payments", "statements"]
    reply = book("patch", ["web-2", "archive", "web-2", "payments"], "08:00-11:00", accepted)
    expect reply.status() == 201 and reply.text_at("name") == "patch"
    expect reply.json_at("components") == `["archive","payments","web-2"]`
    expect reply.json_at("accepts_outage") == `["payments","statements"]`
    expect time.parse(reply.text_at("starts_at")) == at("08:00:00")
    expect time.parse(reply.text_at("ends_at")) == at("11:00:00")
    expect reply.text_at("booked_by") == "olga"
    expect operator().get("/windows").json_at("windows") == "[{reply.body}]"
  })
}

test "windows are listed by start and then name, and survive a power failure" {
  with_two_patches(() => {
    expect book("ledger", ["ledger-a"], "10:00-11:00").status() == 201
    expect listed("name") == `"ledger" "patch-1" "patch-2"`
    expect book("soon", ["db-3"], "09:30-10:00").status() == 201
    expect cancel("patch-1") == 204 and cancel("patch-1") == 404
    before = operator().get("/windows").body
    power_loss()
    start([])
    expect listed("name") == `"soon" "ledger" "patch-2"`
    expect operator().get("/windows").body == before
  })
}

test "a window starts now unless it says, and counts as cancelled once it has ended" {
  with_example(() => {
    sent = Moment.from_ms(Clock.now().ms())
    expect time.parse(book("urgent", ["db-1"], "-09:30").text_at("starts_at")) == sent
    wait_until("09:29:59.999")
    expect listed("name") == `"urgent"`
    wait_until("09:30:00")
    expect listed("name") == "" and cancel("urgent") == 404
    expect book("urgent", ["db-2"], "-10:00").status() == 201
    expect cancel("urgent") == 204
  })
}

test "a window keeps any times that RFC 3339 allows, in UTC, through a restart" {
  with_example(() => {
    (starts, ends) = each(
      ("0000-01-01T00:00:00Z", "9999-12-31T23:59:59Z"),
      ("2027-03-01T12:00:00+02:00", "2027-03-01T06:00:00-05:00"),
      ("2027-03-01T10:00:00.000001Z", "2027-03-01T10:00:00.000002Z"),
    )
    fields = json.object().put("name", "odd").put("components", [Text("db-1")])
    reply =
      operator().post("/windows", fields.put("starts_at", starts).put("ends_at", ends).finish())
    expect time.parse(reply.text_at("starts_at")) == time.parse(starts)
    expect time.parse(reply.text_at("ends_at")) == time.parse(ends)
    restart()
    expect operator().get("/windows").json_at("windows.0") == reply.body
  })
}

test "a time that couldn't be shown as RFC 3339 in UTC is refused" {
  with_example(() => {
    body = booking("odd", ["db-1"], "10:00-11:00")
    early = body.replace("2027-03-01T10:00:00.000Z", "0000-01-01T00:00:00+00:01")
    late = body.replace("2027-03-01T11:00:00.000Z", "9999-12-31T19:00:00-05:00")
    expect refuses(operator().post("/windows", early), "starts_at")
    expect refuses(operator().post("/windows", late), "ends_at")
  })
}

test "a window that ended before another was booked doesn't come back with the clock" {
  with_example(() => {
    _ = book("first", ["db-1"], "-09:30")
    wait_until("09:30:00")
    expect book("second", ["db-2"], "09:00-10:00").status() == 201
    move_clock(-10m)
    expect listed("name") == `"second"`
  })
}

test "a malformed booking gets 400, whatever else is wrong with it" {
  with_two_patches(() => {
    for body in [
      booking("patch-1", [], "10:00-11:00"),
      booking("patch-1", List<Str>.filled(201, "db-9"), "10:00-11:00"),
      booking("Patch", ["db-9"], "10:00-11:00"),
      booking("patch-1", ["DB-1"], "10:00-11:00"),
      booking("patch-1", ["db-9"], "10:00"),
      `{"name": "patch-1", "components": ["db-9"], "ends_at": "11:00"}`,
      booking("patch-1", ["db-9"], "10:00-11:00").replace("starts_at", "start"),
      "\{",
    ] {
      expect operator().post("/windows", body).status() == 400
    }
  })
}

test "a booking that doesn't fit the model or the time gets 422, before its name is looked at" {
  with_two_patches(() => {
    before = operator().get("/windows").body
    name = each("new", "patch-1")
    expect is_invalid(book(name, ["db-1", "db-9"], "13:00-14:00"), "components")
    for accepted in ["db-1", "ledger-a", "loans"] {
      expect is_invalid(book(name, ["db-1"], "13:00-14:00", [accepted]), "accepts_outage")
    }

    for hours in ["10:00-10:00", "08:00-08:30", "11:00-10:00", "08:00-09:00", "-09:00"] {
      expect is_invalid(book(name, ["db-1"], hours), "ends_at")
    }

    expect is_turned_down(book("patch-1", ["db-2"], "10:00-11:00"), "name_taken")
    expect operator().get("/windows").body == before
  })
}

test "there can be 500 windows, not counting those that have ended" {
  set_time_limit(120s)
  with_example(() => {
    expect book("first", List<Str>.filled(200, "db-1"), "-09:30").status() == 201
    for i in 1..500 {
      expect book("patch-{i}", ["db-1"], "10:00-11:00").status() == 201
    }

    expect is_turned_down(book("first", ["db-1"], "10:00-11:00"), "name_taken")
    expect is_turned_down(book("extra", ["switch"], "10:00-11:00"), "too_many_windows")
    wait_until("09:30:00")
    expect book("extra", ["db-1"], "10:00-11:00").status() == 201
  })
}
