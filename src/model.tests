const valid: Str = """
  \{"types": \{
    "host": \{"kind": "machine", "measures": ["tps"]},
    "pool": \{"kind": "group", "relations": \{"hosts": "host", "parts": "pool"}, "health": "any of hosts"},
    "app": \{"kind": "service", "relations": \{"pools": "pool"}, "health": "5 tps of pools.hosts"}},
   "components": \{
    "shop": \{"type": "app", "links": \{"pools": ["east"]}},
    "east": \{"type": "pool", "links": \{"hosts": ["h1"], "parts": []}},
    "h1": \{"type": "host", "measures": \{"tps": 5}}}}
  """

test "components are put after those that they link to" {
  expect validate(json.decode<Model>(valid)).order == ["h1", "east", "shop"]
}

// Checks that the valid model is refused, for the given reason, once `text` has been replaced.
fn expect_problem(text: Str, replacement: Str, field: Str, reason: Str) {
  _ = validate(json.decode<Model>(valid.replace(text, replacement))) catch Problem(problem) {
    expect problem.field == field and problem.message.contains(reason)
    return
  }

  panic("the model was accepted")
}

test "a type is refused if it names what isn't there" {
  expect_problem(`"pools": "pool"`, `"pools": "lake"`, "types.app", "lake, which isn't a type")
  expect_problem("pools.hosts", "pools.disks", "types.app", "pool has no relation disks")
  expect_problem("5 tps", "5 gb", "types.app", "host has no measure gb")
  expect_problem("5 tps of", "5 tps", "types.app", `expected "of"`)
}

test "a machine has no formula and no relations, and anything else has a formula" {
  expect_problem(`"machine"`, `"machine", "health": "any of a"`, "types.host", "no formula")
  expect_problem(`"machine"`, `"machine", "relations": {"a": "host"}`, "types.host", "no relations")
  expect_problem(`"machine"`, `"group"`, "types.host", "needs a health formula")
}

test "a component has to fit its type" {
  expect_problem(`"type": "app"`, `"type": "ap"`, "components.shop", "ap isn't a type")
  expect_problem(`"parts": []`, `"bits": []`, "components.east", "no relation bits")
  expect_problem(`["h1"]`, `["h2"]`, "components.east", "h2, which isn't a component")
  expect_problem(`["east"]`, `["h1"]`, "components.shop", "which h1 isn't")
  expect_problem(`{"tps": 5}`, each(`{}`, `{"tps": 5, "gb": 1}`), "components.h1", "be [tps]")
}

test "nothing may depend on itself" {
  expect_problem(`"parts": []`, `"parts": ["east"]`, "components.east", "depends on itself")
}

test "a model's size is limited" {
  var model = json.decode<Model>(valid)
  for i in 1..max_services {
    model.components["shop-{i}"] = Component { type_name: "app" }
  }

  expect validate(model).order.size == max_services + 2
  model.components["one-more"] = Component { type_name: "app" }
  expect validate(model) fails Problem { message: "a model can have at most 2,000 services", .. }
}

test "a model can have 1,000 types and no more" {
  var model = json.decode<Model>(valid)
  for i in 3..1_000 { model.types["spare-{i}"] = ComponentType { kind: :machine } }

  _ = validate(model)
  model.types["one-more"] = ComponentType { kind: :machine }
  expect validate(model) fails Problem { message: "a model can have at most 1,000 types", .. }
}

test "a model can have 200,000 links and no more" {
  var model = json.decode<Model>(valid)
  model.components["east"].links["hosts"] = List.filled(199_999, Name("h1"))
  _ = validate(model)
  model.components["east"].links["hosts"].push("h1")
  expect validate(model) fails Problem { message: "a model can have at most 200,000 links", .. }
}
