// The conflicts that refuse a booking, and the risks that it's warned of.
import json
import tasks
import time
import server/scenarios { stored_rows, wait }
import ./helpers {
  architect, at, book, cancel, conflict, edit_component, is_turned_down, let_payments_need, listed,
  report, wait_until, with_example, with_two_patches,
}

with scenarios

test "a window that harms nothing has no conflicts and no risks" {
  with_example(() => {
    reply = book("patch-1", ["db-1"], "10:00-11:00")
    expect ["accepts_outage", "conflicts", "at_risk"].all(field => reply.json_at(field) == "[]")
  })
}

test "a machine that's down or unknown puts windows at risk, which is only a warning" {
  with_two_patches(() => {
    _ = if each(false, true) {
      report(["db-3"], "down")
    } else {
      report(["db-3"], "up", ttl_seconds: 5)
    }

    wait(5s)
    expect listed("at_risk") == `["payments"] ["payments"]` and listed("conflicts") == "[] []"
    later = book("later", ["db-1"], "13:00-14:00")
    expect later.status() == 201 and later.json_at("at_risk") == `["payments"]`
    repair = book("repair", ["db-3"], "14:00-15:00")
    expect repair.status() == 201 and repair.json_at("at_risk") == "[]"
  })
}

test "an edit that creates conflicts is taken, and a service that could never work has none" {
  with_two_patches(() => {
    let_payments_need("3")
    expect listed("conflicts") == `["payments"] ["payments"]`
    expect edit_component("spare", `{"type": "host"}`).status() == 204
    expect book("swap", ["spare"], "10:00-11:00").status() == 201
    expect listed("conflicts") == `["payments"] [] ["payments"]`
    let_payments_need("4")
    expect listed("conflicts") == "[] [] []" and listed("at_risk") == "[] [] []"
  })
}

test "two windows can't stop payments between them, but one may start as the other ends" {
  with_example(() => {
    expect book("patch-1", ["db-1"], "10:00-11:00").status() == 201
    expect conflict(book("patch-2", ["db-2"], "10:30-11:30")) == `10:30 ["patch-1"]`
    expect book("patch-2", ["db-2"], "11:00-12:00").status() == 201
    expect listed("name") == `"patch-1" "patch-2"`
  })
}

test "a conflict is found wherever in the window it begins, and through a group" {
  with_two_patches(() => {
    expect conflict(book("long", ["db-3"], "09:30-13:00")) == `10:00 ["patch-1"]`
    expect conflict(book("ledger", ["ledger-a"], "10:00-11:01")) == `11:00 ["patch-2"]`
    expect book("ledger", ["ledger-a"], "10:00-11:00").status() == 201
  })
}

test "three windows can conflict though no two of them do" {
  with_example(() => {
    let_payments_need("any")
    expect book("a", ["db-1"], "10:00-12:00").status() == 201
    expect book("b", ["db-2"], "11:00-13:00").status() == 201
    expect conflict(book("c", ["db-3"], "09:30-14:00")) == `11:00 ["a","b"]`
    expect cancel("b") == 204 and book("b", ["db-2"], "12:00-13:00").status() == 201
    expect book("c", ["db-3"], "09:30-14:00").status() == 201
  })
}

test "an outage is excused for as long as a window accepts it" {
  with_example(() => {
    expect conflict(book("net", ["switch"], "10:00-11:00")) == "10:00 []"
    net = book("net", ["switch"], "10:00-11:00", ["payments"])
    expect net.status() == 201
      and net.json_at("conflicts") == "[]"
      and net.json_at("at_risk") == "[]"
    expect conflict(book("both", ["db-1", "db-2"], "10:15-11:15")) == "11:00 []"
    expect book("both", ["db-1", "db-2"], "10:15-10:45").status() == 201
    expect cancel("net") == 204
    expect listed("conflicts") == `["payments"]` and listed("at_risk") == `["payments"]`
  })
}

test "only the moments from now on count" {
  with_example(() => {
    _ = book("net", ["switch"], "-11:00", ["payments"])
    expect book("both", ["db-1", "db-2"], "08:00-10:00").status() == 201
    expect listed("conflicts") == "[] []"
    _ = cancel("net")
    wait_until("09:20:00")
    expect conflict(book("late", ["db-3"], "08:00-10:00")) == `09:20 ["both"]`
  })
}

test "of bookings that arrive together, only as many are saved as payments can spare" {
  with_example(() => {
    needed = each(1, 2)
    let_payments_need("{needed}")
    statuses = simulate(only: [], () => {
      tasks.map_index(3, i => book("patch-{i}", ["db-{i + 1}"], "10:00-11:00").status())
    })

    expect statuses.sorted() == if needed == 1 { [201, 201, 409] } else { [201, 409, 409] }
    expect stored_rows("windows").size == 3 - needed
  })
}

test "whatever fails, two bookings that conflict aren't both saved, and one is kept once acknowledged" {
  with_example(() => {
    replies = simulate(() => {
      tasks.map_index(2, i => book("patch-{i}", ["db-{i + 1}"], "10:00-11:00"))
    })

    expect stored_rows("windows").size <= 1
    for i, reply in replies {
      if reply.end is :status(201) { expect listed("name") == json.quote("patch-{i}") }
    }
  })
}

test "accepting one service's outage doesn't excuse another that needs it" {
  with_example(ttl_seconds: 300, () => {
    portal = """
      \{"types": \{"front": \{"kind": "service", "relations": \{"app": "app"}, "health": "all of app"}},
       "components": \{"portal": \{"type": "front", "links": \{"app": ["payments"]}}}}
      """
    expect architect().patch("/model", portal).status() == 204

    refusal = book("net", ["switch"], "10:00-11:00", ["payments"])
    expect is_turned_down(refusal, "conflict")
      and time.parse(refusal.text_at("at")) == at("10:00:00")
    expect refusal.json_at("services") == `["portal"]` and refusal.json_at("windows") == "[]"

    booked = book("net", ["switch"], "10:00-11:00", ["payments", "portal"])
    expect booked.status() == 201 and booked.json_at("conflicts") == "[]"
  })
}
