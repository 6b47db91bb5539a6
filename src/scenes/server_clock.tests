// Reports, when the server's own clock is set back or forward.
import random
import server/scenarios { move_clock, wait }
import ./helpers {
  architect, at, every_machine, example, example_machines, last_switch_report, machines_at,
  operator, overview, report, report_as_of, report_switch, restart, wait_until, with_bank,
  with_example, with_server,
}

with scenarios

test "a late report doesn't hide a newer one that arrived while the server's clock was fast" {
  with_bank(() => {
    move_clock(10m)
    _ = report_as_of("08:59:00", "switch", "down")
    move_clock(-10m)
    expect report_as_of("08:58:00", "switch", "up").int_at("accepted") == 0
    expect report_as_of("08:59:30", "switch", "up").int_at("accepted") == 1
  })
}

test "after the clock is set back, old reports aren't believed and new ones are" {
  with_bank(() => {
    _ = report(every_machine, "up")
    move_clock(-2h)
    expect overview() == "payments unknown, statements unknown"
    _ = report(["switch"], "down")
    expect overview() == "payments down, statements down"
  })
}

test "after the clock is set back a little, a new report counts at once and expires on time" {
  with_bank(() => {
    _ = report(every_machine, "up")
    move_clock(-30s)
    _ = report(["switch"], "down", ttl_seconds: 20)
    expect overview() == "payments down, statements down"
    wait(35s)
    expect overview() == "payments unknown, statements unknown"
  })
}

// It's 09:00:01. Every machine was reported up at 09:00:00, when the server's clock read 09:00:50,
// and that was then put right.
fn after_clock_is_put_right(is_dated: Bool, scene: fn()) {
  with_server(() => {
    expect architect().patch("/model", example).status() == 204
    move_clock(50s)
    if is_dated {
      for machine in example_machines { _ = report([machine], "up", 300, at("09:00:00")) }
    } else {
      _ = report(example_machines, "up", ttl_seconds: 300)
    }

    move_clock(-50s)
    expect overview() == "payments healthy"
    wait_until("09:00:01")
    scene()
  })
}

test "after the clock is put right, a report arrives by that clock, and a newer down is taken" {
  after_clock_is_put_right(is_dated: true, () => {
    _ = report(["switch"], "up", ttl_seconds: 300)
    saved = last_switch_report()
    expect saved.received_at == at("09:00:01") and saved.expires_at == at("09:05:01")

    wait_until("09:00:06")
    expect report_switch("down", at("09:00:06")) == "accepted"
    payments = operator().get("/components/payments")
    expect payments.text_at("health") == "down" and machines_at(payments, "causes") == ["switch"]
    wait_until("09:00:07")
    expect report_switch("up", at("09:00:03")) == "superseded"
  })
}

test "after the clock is put right, a down replaces an undated report from when it was fast" {
  after_clock_is_put_right(is_dated: false, () => {
    expect report_switch("down", at("09:00:01")) == "accepted"
    expect overview() == "payments down"
  })
}

test "after the clock is put right, a dated report lasts for its time to live" {
  after_clock_is_put_right(is_dated: true, () => {
    expect report_switch("down", at("09:00:01"), ttl_seconds: 30) == "accepted"
    for (time_of_day, state) in [
      ("09:00:02", "down"),
      ("09:00:30", "down"),
      ("09:00:32", "unknown"),
    ] {
      wait_until(time_of_day)
      expect operator().get("/machines/switch").text_at("state") == state
      expect overview() == "payments {state}"
    }
  })
}

test "after the clock is set back a little, a late up still doesn't hide a newer down" {
  with_example(() => {
    wait_until("09:00:10")
    expect report_switch("down", at("09:00:10")) == "accepted"
    move_clock(each(-3s, -30s, -59s))
    expect report_switch("up", at(each("09:00:05", "08:59:00"))) == "superseded"
    expect overview() == "payments down"
    expect report_switch("up", at("09:00:10")) == "accepted"
  })
}

test "an expired report stays expired when the clock is set back" {
  with_bank(() => {
    _ = report(every_machine, "up", ttl_seconds: 300)
    wait(10m)
    move_clock(-8m)
    expect overview() == "payments unknown, statements unknown"
  })
}

test "a report that arrived while the clock was fast doesn't come back hours later" {
  with_bank(() => {
    move_clock(2h)
    _ = report(every_machine, "up", ttl_seconds: 300)
    move_clock(-2h)
    if each(false, true) { restart() }

    wait(2h + 1m)
    expect overview() == "payments unknown, statements unknown"
  })
}

// Times are seconds that have really passed. A report expires between two steps.
test "whatever the clock does, a report is believed only for its time to live" (seed: u64) {
  with_bank(() => {
    var rng = random.new(seed), elapsed = 0, expires = 0, sent = "unknown"

    // How far the clock has been moved since the last report, in either direction.
    var moved = 0
    for _ in 0..60 {
      match rng.below(4) {
        0 => {
          ttl_seconds = 5 + 10 * rng.below(30)
          sent = if rng.chance(0.5) { "up" } else { "down" }
          expect report(["switch"], sent, ttl_seconds).int_at("accepted") == 1
          expires = elapsed + ttl_seconds
          moved = 0
        }
        1 => {
          seconds = [-600, -120, -40, -10, 10, 120, 600][rng.below(7)]
          move_clock(Duration.from_seconds(seconds))
          moved += seconds.abs()
        }
        else => {
          seconds = [10, 30, 120, 600][rng.below(4)]
          wait(Duration.from_seconds(seconds))
          elapsed += seconds
        }
      }

      shown = operator().get("/machines/switch").text_at("state")
      if elapsed > expires {
        expect shown == "unknown"
      } else {
        expect shown == sent or (moved > 0 and shown == "unknown")
      }
    }
  })
}

// The monitor's clock agrees with the server's, wherever that has been set.
test "whatever the clock read earlier, a report arrives by what it reads now, and a down is shown" (
  seed: u64,
) {
  with_example(() => {
    var rng = random.new(seed)
    for _ in 0..20 {
      move_clock([-10m, -61s, -59s, -20s, -3s, 0s, 0s, 3s, 50s, 10m][rng.below(10)])
      wait([0s, 1s, 5s][rng.below(3)])
      now = Moment.from_ms(Clock.now().ms())
      state = if rng.chance(0.5) { "up" } else { "down" }
      ttl_seconds = [2, 30, 300][rng.below(3)]
      is_dated = rng.chance(0.5)
      if not is_dated {
        expect report(["switch"], state, ttl_seconds).int_at("accepted") == 1
      } else if report_switch(state, now, ttl_seconds) != "accepted" {
        expect state == "up" and last_switch_report().observed_at > now
        continue
      }

      answered = Clock.now()
      saved = last_switch_report()
      time_to_live = Duration.from_seconds(ttl_seconds)
      expect now <= saved.received_at <= answered
      expect saved.expires_at == (if is_dated { now } else { saved.received_at }) + time_to_live
      expect operator().get("/machines/switch").text_at("state") == state
      if rng.chance(0.3) {
        wait(time_to_live - 1s)
        expect operator().get("/machines/switch").text_at("state") == state
        wait(1s)
        expect operator().get("/machines/switch").text_at("state") == "unknown"
      }
    }
  })
}

test "an undated down from a fast clock stands against an up until the clock catches up" {
  with_example(ttl_seconds: 300, () => {
    move_clock(50s)
    _ = report(["switch"], "down", ttl_seconds: 300)
    move_clock(-50s)
    for time_of_day in ["09:00:01", "09:00:49"] {
      wait_until(time_of_day)
      expect report_switch("up", at(time_of_day)) == "superseded"
      expect overview() == "payments down"
    }

    wait_until("09:00:51")
    expect report_switch("up", at("09:00:51")) == "accepted"
    expect overview() == "payments healthy"
  })
}
