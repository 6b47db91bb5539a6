// Reading and editing the model.
import tasks
import server/scenarios { move_clock, power_loss, start }
import ./helpers {
  architect, book, cancel, edit_component, example, is_invalid, listed, operator, overview,
  wait_until, with_bank, with_example, with_two_patches,
}

with scenarios

test "the model survives a power failure, and can be sent back as it was read" {
  with_bank(() => {
    before = operator().get("/model")
    expect before.int_at("components.web-1.measures.tps") == 700
    power_loss()
    start([])
    expect operator().get("/model").body == before.body
    expect architect().patch("/model", before.body).status() == 204
    expect operator().get("/model").body == before.body
  })
}

test "an edit that's refused says why, and changes nothing" {
  with_bank(() => {
    before = operator().get("/model").body
    refusal = architect().patch("/model", `{"components": {"new": {"type": "host"}, "db-2": null}}`)
    expect refusal.status() == 422 and refusal.text_at("field") == "components.ledger-b"
    expect refusal.text_at("message") == "it links to db-2, which isn't a component"
    expect architect().patch("/model", `{"types": {"server": null}}`).status() == 422
    expect edit_component("DB-4", `{"type": "host"}`).status() == 400
    expect operator().get("/model").body == before
  })
}

test "an edit to a database is refused if a service would then count a machine twice" {
  with_bank(() => {
    two_databases = """
      \{"types": \{"batch": \{"kind": "service", "relations": \{"databases": "database"},
        "health": "2 of databases"}},
       "components": \{"archive": \{"type": "database", "links": \{"host": ["db-2"]}}}}
      """
    expect architect().patch("/model", two_databases).status() == 204
    refusal = edit_component("archive", `{"type": "database", "links": {"host": ["db-1"]}}`)
    expect refusal.status() == 422 and refusal.contains("would count db-1 twice")
  })
}

test "of two edits that conflict, only one is saved" {
  with_bank(() => {
    expect edit_component("spare", `{"type": "host"}`).status() == 204
    edits = [("spare", "null"), ("extra", `{"type": "database", "links": {"host": ["spare"]}}`)]
    statuses = simulate(only: [], () => {
      tasks.map_index(2, i => edit_component(edits[i].0, edits[i].1).status())
    })

    expect statuses.sorted() == [204, 422]
  })
}

test "a component can't be removed until its window is cancelled or has ended" {
  with_two_patches(() => {
    expect edit_component("spare", `{"type": "host"}`).status() == 204
    expect book("swap", ["spare"], "10:00-11:00").status() == 201
    refusal = edit_component("spare", "null")
    expect is_invalid(refusal, "components.spare") and refusal.text_at("message").contains("swap")
    expect operator().get("/machines/spare").status() == 200

    if each(false, true) { expect cancel("swap") == 204 } else { wait_until("11:00:00") }
    expect edit_component("spare", "null").status() == 204
    move_clock(-30m)
    expect not listed("name").contains("swap")
  })
}

test "what a window accepts the outage of has to stay a service" {
  with_example(() => {
    expect book("net", ["switch"], "10:00-11:00", ["payments"]).status() == 201
    changes = each(`{"components": {"payments": null}}`, example.replace("service", "group"))
    refusal = architect().patch("/model", changes)
    expect refusal.status() == 422 and refusal.text_at("message").contains("window net")
    expect cancel("net") == 204 and architect().patch("/model", changes).status() == 204
  })
}

test "of a booking and the removal of its component, only one is saved" {
  with_example(() => {
    expect edit_component("spare", `{"type": "host"}`).status() == 204
    statuses = simulate(only: [], () => tasks.map_index(2, i => {
      reply = if i == 0 {
        book("swap", ["spare"], "10:00-11:00")
      } else {
        edit_component("spare", "null")
      }

      reply.status()
    }))

    expect statuses == [201, 422] or statuses == [422, 204]
  })
}

test "a machine that's removed and added again has no report, and the others keep theirs" {
  with_example(ttl_seconds: 300, () => {
    removal = """
      \{"components": \{"db-3": null, "ledger-c": null,
        "payments": \{"type": "app", "links": \{"databases": ["ledger-a", "ledger-b"]}}}}
      """
    expect architect().patch("/model", removal).status() == 204
    expect architect().patch("/model", example).status() == 204

    added = operator().get("/machines/db-3")
    expect added.text_at("state") == "unknown" and added.json_at("last_report") == "null"
    for kept in ["db-1", "db-2", "switch"] {
      expect operator().get("/machines/{kept}").text_at("state") == "up"
    }

    expect overview() == "payments healthy"
  })
}

test "an edit that breaks both windows and the model is told of the first window by name" {
  with_example(ttl_seconds: 300, () => {
    expect book("b", ["db-1"], "10:00-11:00").status() == 201
    expect book("a", ["db-2"], "11:00-12:00").status() == 201
    before = operator().get("/model").body
    refusal = architect().patch("/model", `{"components": {"db-1": null, "db-2": null}}`)
    expect is_invalid(refusal, "components.db-2")
    expect refusal.text_at("message") == "the window a names it, so it can't be removed"
    expect operator().get("/model").body == before
  })
}
