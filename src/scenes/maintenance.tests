// What taking a component down would do, and how open windows show in the health routes.
import server/scenarios { move_clock, wait }
import ./helpers {
  book, every_machine, in_maintenance, machines_at, maintenance, operator, overview, report,
  wait_until, with_bank, with_example, with_two_patches,
}

with scenarios

test "maintenance shows its effect on each service that depends on it, and changes nothing" {
  with_bank(() => {
    _ = report(every_machine, "up")
    effect = maintenance("db-1")
    expect effect.json_at("is_safe") == "false" and effect.int_at("services.size") == 2
    expect effect.json_at("services.0")
      == `{"name":"statements","health_now":"healthy","health_during":"down"}`
    expect effect.text_at("services.1.health_during") == "healthy"

    expect maintenance("db-2").json_at("is_safe") == "true"
    expect maintenance("db-2").int_at("services.size") == 1
    expect maintenance("ledger-a").json_at("is_safe") == "true"
    expect maintenance("payments").json_at("is_safe") == "false"
    expect maintenance("loans").status() == 404
    expect overview() == "payments healthy, statements healthy"
  })
}

test "maintenance isn't safe if it relies on a machine whose report has expired" {
  with_bank(() => {
    _ = report(every_machine, "up")
    _ = report(["db-3"], "up", ttl_seconds: 5)
    expect maintenance("db-2").json_at("is_safe") == "true"
    wait(5s)
    expect maintenance("db-2").json_at("is_safe") == "false"
    expect maintenance("db-2").text_at("services.0.health_during") == "unknown"
  })
}

test "maintenance allows for the windows that are open, whatever outages they accept" {
  with_example(() => {
    accepted: List<Str> = if each(false, true) { ["payments"] } else { [] }
    expect book("urgent", ["db-1"], "-09:30", accepted).status() == 201
    expect book("later", ["ledger-c"], "10:00-11:00").status() == 201
    during = maintenance("db-2")
    expect during.json_at("is_safe") == "false" and during.json_at("windows") == `["urgent"]`
    expect during.json_at("services")
      == `[{"name":"payments","health_now":"healthy","health_during":"down"}]`
    expect maintenance("db-1").json_at("is_safe") == "true"

    wait_until("09:30:00")
    between = maintenance("db-2")
    expect between.json_at("is_safe") == "true" and between.json_at("windows") == "[]"
    wait_until("10:00:00")
    expect maintenance("db-2").json_at("is_safe") == "false"
  })
}

test "a window with no start is open at once, even just after the clock is set back" {
  with_example(() => {
    move_clock(each(-30s, -10m))
    expect book("urgent", ["db-1"], "-09:30").status() == 201
    expect maintenance("db-2").json_at("windows") == `["urgent"]`
  })
}

test "an open window marks its machines, and health still goes by the reports alone" {
  with_example(() => {
    expect book("urgent", ["db-1"], "-09:30").status() == 201
    expect operator().get("/machines/db-1").text_at("state") == "up" and in_maintenance("db-1")
    expect overview() == "payments healthy"
    expect machines_at(operator().get("/single-points"), "single_points") == ["switch"]

    _ = report(["db-1", "db-2"], "down")
    causes = `[{"machine":"db-1","state":"down","in_maintenance":true},`
      + `{"machine":"db-2","state":"down","in_maintenance":false}]`
    expect overview() == "payments down"
    expect operator().get("/services").json_at("services.0.causes") == causes
    expect operator().get("/components/payments").json_at("causes") == causes

    _ = report(["db-2"], "up")
    expect operator().get("/components/payments").json_at("other_failures.0.in_maintenance")
      == "true"
    _ = report(["db-1"], "up")
    wait_until("09:30:00")
    expect not in_maintenance("db-1")
  })
}

test "a window doesn't mark the members of a group, or anything before it opens" {
  with_two_patches(() => {
    expect book("ledger", ["ledger-a"], "-09:30").status() == 201
    expect not in_maintenance("db-1") and not in_maintenance("switch")
  })
}
