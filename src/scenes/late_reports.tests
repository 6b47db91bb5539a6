// Which of two reports on a machine stands, when they arrive out of order or a monitor's clock is
// wrong.
import random
import tasks
import server/scenarios { move_clock, wait }
import ./helpers {
  at, entry, every_machine, last_switch_report, machines_at, operator, overview, post_entries,
  report, report_as_of, report_switch, restart, wait_until, with_bank, with_example,
}

with scenarios

test "a late report doesn't replace a newer one, even after a crash" {
  with_bank(() => {
    expect report_as_of("08:59:00", "db-1", "down").int_at("accepted") == 1
    restart()
    expect report_as_of("08:58:00", "db-1", "up").text_at("ignored.0.reason") == "superseded"
    expect report_as_of("08:59:30", "db-1", "up").int_at("accepted") == 1
  })
}

test "a monitor's clock may be a little ahead, but not far" {
  with_bank(() => {
    expect report_as_of("09:00:50", "db-1", "up").int_at("accepted") == 1
    expect report_as_of("09:02:00", "db-1", "up").text_at("ignored.0.reason") == "from_the_future"
  })
}

test "a late report doesn't replace a newer one from a monitor whose clock is ahead" {
  with_bank(() => {
    expect report_as_of("09:00:50", "db-1", "down").int_at("accepted") == 1
    wait(10s)
    expect report_as_of("09:00:40", "db-1", "up").text_at("ignored.0.reason") == "superseded"
  })
}

test "a late report doesn't hide a newer one, even if one without a time came between" {
  with_bank(() => {
    _ = report(every_machine.filter(machine => machine != "switch"), "up")
    _ = report_as_of("09:00:50", "switch", "down")
    _ = report(["switch"], "down")
    _ = report_as_of("09:00:40", "switch", "up")
    expect overview() == "payments down, statements down"
  })
}

// It's 09:00:20, and every machine is up. The switch's report came at 09:00:00, dated 09:00:50.
fn after_up_from_fast_clock(scene: fn()) {
  with_bank(() => {
    _ = report(every_machine, "up")
    expect report_switch("up", at("09:00:50")) == "accepted"
    wait_until("09:00:20")
    scene()
  })
}

test "a monitor whose clock is ahead doesn't shut out a newer down" {
  after_up_from_fast_clock(() => {
    expect report_switch("down", at("09:00:20")) == "accepted"
    if each(false, true) { restart() }

    payments = operator().get("/components/payments")
    expect payments.text_at("health") == "down" and machines_at(payments, "causes") == ["switch"]
    saved = last_switch_report()
    expect saved.state is :down and saved.received_at == at("09:00:20")
    expect saved.observed_at == at("09:00:50") and saved.expires_at == at("09:05:20")
  })
}

test "a down that gets past a fast clock makes no room for a late up" {
  after_up_from_fast_clock(() => {
    _ = report_switch("down", at("09:00:20"))
    wait_until("09:00:25")
    expect report_switch("up", at("09:00:40")) == "superseded"
    expect overview() == "payments down, statements down"
    wait_until("09:00:55")
    expect report_switch("up", at("09:00:55")) == "accepted"
    expect overview() == "payments healthy, statements healthy"
  })
}

test "a down that gets past a fast clock expires by its own date" {
  after_up_from_fast_clock(() => {
    _ = report_switch("down", at("09:00:20"))
    wait_until(each("09:00:30", "09:00:33"))
    expect report_switch("down", at("09:00:30"), ttl_seconds: 5) == "accepted"
    wait_until("09:00:34")
    expect overview() == "payments down, statements down"
    wait_until("09:00:36")
    expect overview() == "payments unknown, statements unknown"
  })
}

test "a down only gets past a fast clock if it's dated since that report arrived" {
  after_up_from_fast_clock(() => {
    arrival = last_switch_report().received_at
    expect report_switch("down", each(at("08:59:59"), arrival - 1ms)) == "superseded"
    expect overview() == "payments healthy, statements healthy"
    expect report_switch("down", arrival) == "accepted"
    expect overview() == "payments down, statements down"
  })
}

test "after a delayed up, a down is judged by the two dates" {
  with_bank(() => {
    _ = report_switch("up", at("08:59:30"))
    expect report_switch("down", at("08:59:29")) == "superseded"
    expect report_switch("down", at("08:59:40")) == "accepted"
    expect last_switch_report().observed_at == at("08:59:40")
  })
}

test "when monitors report at the same time after a fast clock, the down stands" {
  after_up_from_fast_clock(() => {
    sent = [("up", "09:00:30"), ("down", "09:00:20"), ("up", "09:00:40")]
    outcomes =
      simulate(only: [], () => tasks.map_index(3, i => report_switch(sent[i].0, at(sent[i].1))))
    expect outcomes == ["superseded", "accepted", "superseded"]
    expect overview() == "payments down, statements down"
  })
}

test "when monitors report at the same time, the latest observation stands" {
  with_bank(() => {
    _ = report(every_machine, "up")
    move_clock(10m)
    sent = [("09:05:00", "up"), ("09:07:00", "down"), ("09:06:00", "up")]
    _ = simulate(
      only: [],
      () => tasks.map_index(3, i => report_as_of(sent[i].0, "switch", sent[i].1)),
    )
    expect overview() == "payments down, statements down"
  })
}

// This goes by when each state was really seen, which the server can't know.
test "however fast monitors' clocks are, a failure since the last report is shown" (seed: u64) {
  with_bank(() => {
    _ = report(every_machine, "up")
    var rng = random.new(seed), last_taken = Clock.now()
    var latest_date = last_switch_report().observed_at
    for _ in 0..30 {
      wait([0s, 1s, 10s, 40s][rng.below(4)])
      seen = Clock.now() - [0s, 0s, 5s, 30s][rng.below(4)]
      date = seen + [0s, 0s, 10s, 50s, 59s][rng.below(5)]
      state = if rng.chance(0.5) { "up" } else { "down" }
      outcome = report_switch(state, date)
      if state == "down" and seen >= last_taken {
        expect overview() == "payments down, statements down"
      }

      if state == "up" { expect (outcome == "superseded") == (date < latest_date) }
      if outcome == "accepted" {
        last_taken = Clock.now()
        latest_date = max(latest_date, date)
      }
    }
  })
}

test "within a batch, the last undated report stands, but a late up is still superseded" {
  with_example(ttl_seconds: 300, () => {
    undated = post_entries([entry("db-1", "down", 300), entry("db-1", "up", 300)])
    expect undated.int_at("accepted") == 2
    expect operator().get("/machines/db-1").text_at("state") == "up"

    dated = post_entries([
      entry("db-2", "down", 300, at("09:00:20")),
      entry("db-2", "up", 300, at("09:00:10")),
    ])

    expect dated.int_at("accepted") == 1
    expect dated.json_at("ignored") == `[{"machine":"db-2","reason":"superseded"}]`
    expect operator().get("/machines/db-2").text_at("state") == "down"
  })
}
