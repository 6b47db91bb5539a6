// A batch of reports, and the entries in it that are invalid or ignored.
import json
import random
import server/scenarios { Reply, stored_rows, wait }
import ../reports { Observation, Report }
import ./helpers {
  at, every_machine, monitor, operator, overview, post_entries, refuses, report, restart,
  switch_down, wait_until, with_bank, with_example,
}

with scenarios

// Each entry that was ignored, as its machine in JSON and the reason.
fn ignored_in(receipt: Reply) -> List<Text> {
  json.parse(receipt.body)
    .at("ignored")
    .list(it => { "{it.at("machine").json()} {it.at("reason").text()}" })
}

test "a report on something that isn't a machine is ignored, and the others are kept" {
  with_bank(() => {
    receipt = report(["db-1", "payments", "No Such", "db-2"], "up")
    expect receipt.int_at("accepted") == 2 and receipt.int_at("ignored.size") == 2
    expect receipt.text_at("ignored.0.machine") == "payments"
    expect receipt.text_at("ignored.1.reason") == "no_such_machine"
  })
}

test "a report has to expire" {
  with_bank(() => {
    for ttl in ["", `,"ttl_seconds":0`, `,"ttl_seconds":604801`] {
      receipt = post_entries([`{"machine":"db-1","state":"up"` + ttl + "}"])
      expect ignored_in(receipt) == [`"db-1" invalid`]
    }

    expect stored_rows("reports").is_empty()
  })
}

test "an invalid entry costs only itself, and is listed in the order sent" {
  with_example(ttl_seconds: 300, () => {
    before = ["db-1", "db-2"].map(it => operator().get("/machines/{it}").json_at("last_report"))
    wait(1s)
    receipt = post_entries([
      `{"machine":"db-1","state":"degraded","ttl_seconds":300}`,
      switch_down,
      `{"machine":"db-2","state":"down","ttl_seconds":0}`,
      "null",
      `{"machine":"db-9","state":"up","ttl_seconds":300}`,
      `{"machine":"db-9","state":"up","ttl_seconds":300,"observed_at":"yesterday"}`,
      `{"machine":"db-3","state":"up","ttl_seconds":300}`,
    ])

    expect receipt.status() == 200 and receipt.int_at("accepted") == 2
    expect ignored_in(receipt) == [
      `"db-1" invalid`,
      `"db-2" invalid`,
      "null invalid",
      `"db-9" no_such_machine`,
      `"db-9" invalid`,
    ]
    for (i, field) in [(0, "state"), (1, "ttl_seconds"), (4, "observed_at")] {
      expect receipt.text_at("ignored.{i}.message").contains(field)
    }

    expect receipt.json_at("ignored.3") == `{"machine":"db-9","reason":"no_such_machine"}`
    if each(false, true) { restart() }

    expect overview() == "payments down"
    expect ["db-1", "db-2"].map(it => operator().get("/machines/{it}").json_at("last_report"))
      == before
  })
}

test "a batch may have 10,000 entries, valid or not, and no more" {
  set_time_limit(120s)
  with_example(ttl_seconds: 300, () => {
    expect refuses(post_entries(List<Text>.filled(10_001, switch_down)), "reports")
    expect overview() == "payments healthy"

    noted: Text = `{"machine":"db-1","state":"down","ttl_seconds":300,"note":"hot"}`
    receipt = post_entries(List.filled(9999, noted) + [switch_down])
    expect receipt.status() == 200 and receipt.int_at("accepted") == 1
    expect ignored_in(receipt) == List.filled(9999, Text(`"db-1" invalid`))
    expect overview() == "payments down"
  })
}

test "a body that isn't just a list of reports is refused whole" {
  with_example(ttl_seconds: 300, () => {
    for body in [
      `{"reports":[DOWN],"x":1}`,
      `{"reports":[DOWN],"reports":[DOWN]}`,
      `{"reports":[DOWN,]}`,
      `{"reports":[DOWN,{"machine":}]}`,
      `{"reports":[DOWN]`,
      `{"reports":[DOWN]} x`,
      `{"reports":DOWN}`,
      `{"reports":null}`,
      `{}`,
      "[DOWN]",
      "null",
      "",
    ] {
      expect monitor().post("/reports", body.replace("DOWN", switch_down)).status() == 400
    }

    extra = monitor().post("/reports", `{"x":1,"reports":[]}`)
    expect refuses(extra, "x") and extra.text_at("error") == "unknown_name"
    expect overview() == "payments healthy"
  })
}

test "whatever fails, a batch of reports is saved whole or not at all, and kept once acknowledged" {
  with_bank(() => {
    reply = simulate(() => report(every_machine, "up"))
    saved = stored_rows("reports").size
    expect saved == 0 or saved == every_machine.size
    if reply.end is :status(200) { expect saved == every_machine.size }
    if reply.end is :status(200) { expect overview() == "payments healthy, statements healthy" }
  })
}

// `machine` is what an invalid entry should be listed under, in JSON. A valid one has none.
data DrawnEntry { sent: Text, machine: Text? = none }

// A report on HOST-1, HOST-2 or HOST-9. Half of them have a fault of some kind.
fn draw_entry(edit rng: random.Rng, now: Moment) -> DrawnEntry {
  name = json.quote("HOST-{[1, 2, 9][rng.below(3)]}")
  var fields: List<(Text, Text)> = [
    ("machine", name),
    ("state", json.quote(["up", "down"][rng.below(2)])),
    ("ttl_seconds", ["1", "300", "300.0", "604800"][rng.below(4)]),
    (
      "observed_at",
      if rng.chance(0.2) { "null" } else { json.encode(now + [-20s, -5s, 40s, 2m][rng.below(4)]) },
    ),
  ]

  junk: List<Text> = [
    "0",
    "-1.5",
    "604801",
    "1e999",
    "true",
    "[]",
    `{"a":1,"a":2}`,
    "[".repeat(300) + "]".repeat(300),
  ]
  odd = junk[rng.below(junk.size)]
  var machine: Text? = name
  match rng.below(12) {
    0 => return DrawnEntry { sent: if rng.chance(0.8) { odd } else { name }, machine: "null" }
    1 => {
      gone = rng.below(3)
      if rng.chance(0.5) { _ = fields.remove(gone) } else { fields[gone].1 = "null" }
      if gone == 0 { machine = "null" }
    }
    2 => {
      wrong = rng.below(4)
      fields[wrong].1 = odd
      if wrong == 0 { machine = "null" }
    }
    3 => fields[rng.between(1, 3)].1 = [`"degraded"`, `"300"`, `""`, `"\ud800"`][rng.below(4)]
    4 => fields.push((["note", "State", "", `\ud800`][rng.below(4)], odd))
    5 => fields.push(fields[rng.below(4)])
    else => machine = none
  }

  rng.shuffle(edit fields)
  DrawnEntry {
    sent: "\{" + fields.map(((key, value)) => "\"{key}\":{value}").join(",") + "}",
    machine,
  }
}

// Requests take a little time, so this is to the second.
fn saved_report(machine: Str) -> (Observation, Int, Int)? {
  saved = try json.decode<Report?>(operator().get("/machines/{machine}").json_at("last_report"))
  (saved.state, saved.observed_at.seconds(), saved.expires_at.seconds())
}

// The web servers get each whole batch, and the databases get only its valid entries.
test "invalid entries make no difference to the others in their batch" (seed: u64) {
  with_bank(() => {
    var rng = random.new(seed)
    for time_of_day in ["09:01:00", "09:01:10", "09:01:20"] {
      // The two batches arrive a few milliseconds apart, and no date may fall between them.
      wait_until("{time_of_day}.500")
      entries = List.filled_by(rng.below(12), _ => draw_entry(edit rng, at(time_of_day)))
      whole = entries.map(it => it.sent.replace("HOST", "web"))
      valid = entries.filter(it => it.machine is none).map(it => it.sent.replace("HOST", "db"))
      receipt = post_entries(whole)
      alone = post_entries(valid)
      expect receipt.status() == 200 and receipt.int_at("accepted") == alone.int_at("accepted")

      ignored = ignored_in(receipt)
      expect ignored.filter(it => not it.ends_with("invalid"))
        == ignored_in(alone).map(it => it.replace("db", "web"))
      expect ignored.filter(it => it.ends_with("invalid"))
        == entries.filter_map(it => "{try it.machine} invalid".replace("HOST", "web"))
      for i in 1..=2 { expect saved_report("web-{i}") == saved_report("db-{i}") }
    }
  })
}
