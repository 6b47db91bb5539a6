// How long a report is believed.
import server/scenarios { kill, move_clock, set_disk_fault, start, wait }
import ./helpers { every_machine, maintenance, operator, overview, report, report_as_of, with_bank }

with scenarios

test "a report counts as unknown once it has expired, unless it's renewed" {
  with_bank(() => {
    _ = report(every_machine, "up")
    _ = report(["db-1"], each("up", "down"), ttl_seconds: 30)
    _ = report(["db-2"], "up", ttl_seconds: 30)
    wait(20s)
    _ = report(["db-2"], "up", ttl_seconds: 30)
    wait(11s)
    expect overview() == "statements unknown, payments healthy"

    // It goes on expiring while the server is stopped.
    kill()
    wait(20s)
    start([])
    expect overview() == "payments unknown, statements unknown"
  })
}

test "a report's time to live starts when it was observed" {
  with_bank(() => {
    _ = report(["switch"], "up")
    expect report_as_of("07:59:00", "db-1", "up").int_at("accepted") == 1
    expect overview() == "payments unknown, statements unknown"
    _ = report_as_of("08:30:00", "db-1", "up")
    expect overview() == "payments unknown, statements healthy"
  })
}

test "a report keeps what's left of its life through a restart, even on a full disk" {
  with_bank(() => {
    _ = report(every_machine, "up", ttl_seconds: 300)
    kill()
    wait(2m)
    set_disk_fault(each(:ok, :full))
    start([])
    wait(2m)
    move_clock(-2m)
    expect overview() == "payments healthy, statements healthy"
    wait(61s)
    expect overview() == "payments unknown, statements unknown"
  })
}

test "a report lasts its whole life, through a refused write and the store's upkeep" {
  with_bank(() => {
    _ = report(every_machine, "up", ttl_seconds: 604_800)
    set_disk_fault(:full)
    expect report(["switch"], "down", ttl_seconds: 5).status() == 507
    set_disk_fault(:ok)
    wait(10h)
    expect overview() == "payments healthy, statements healthy"
  })
}

test "every route counts an expired report as unknown" {
  with_bank(() => {
    _ = report(every_machine, "up")
    _ = report(["switch"], each("up", "down"), ttl_seconds: 5)
    wait(5s)
    expect overview() == "payments unknown, statements unknown"
    expect operator().get("/components/payments").text_at("health") == "unknown"
    expect operator().get("/machines/switch").text_at("state") == "unknown"
    expect maintenance("db-2").text_at("services.0.health_now") == "unknown"
    expect operator().get("/single-points?after=db-3").text_at("single_points.0.state") == "unknown"
  })
}
