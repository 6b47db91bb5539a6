import ./sketches { sketch }

fn works_without(definitions: Model, down: Str) -> Bool {
  estate = compile(definitions)
  off = List.filled_by(estate.circuit.gates.size, gate => {
    estate.machines.get(gate) is some(name) and down.contains(name)
  })

  estate.circuit.evaluate(off)[estate.part("app").gate]
}

test "counts, capacities, 'and' and 'or' mean what they say" {
  expect works_without(sketch("2 of hosts", "abc"), "a")
  expect not works_without(sketch("2 of hosts", "abc"), "ac")
  expect works_without(sketch("20 tps of hosts", "abc"), "b")
  expect not works_without(sketch("21 tps of hosts", "abc"), "b")
  expect works_without(sketch("all of hosts or any of pools", "ab", ["c"]), "a")
  expect not works_without(sketch("all of hosts and any of pools", "ab", ["c"]), "a")
}

test "a machine that's reached by two routes counts once" {
  need = each("2", "20 tps")
  expect not works_without(sketch("{need} of hosts", "aab"), "b")
  expect not works_without(sketch("{need} of pools.hosts", "", ["ab", "a"]), "b")
  expect not works_without(sketch("{need} of hosts + pools.hosts", "a", ["ab"]), "b")
  expect works_without(sketch("{need} of hosts + pools.hosts", "a", ["ab"]), "")
}

test "a machine only counts if there's a working route to it" {
  definitions = sketch("any of pools.hosts", "", ["ab", "ac"], pool_health: "all of hosts")
  expect works_without(definitions, "b")
  expect not works_without(definitions, "bc")
}

test "machines' gates are in order of name" {
  whole = compile(sketch("any of hosts + pools.hosts", "db", ["ca"]))
  expect whole.machines.keys().sorted().map(gate => whole.machines[gate]).join("") == "abcd"
}

test "a condition that reaches nothing isn't met" {
  expect not works_without(
    sketch(each("all of hosts", "any of hosts", "all of pools.hosts"), ""),
    "",
  )
}

test "routes that multiply past the limit are refused" {
  health = List.filled(100, "pools.hosts").join(" + ")
  expect compile(sketch("any of {health}", "", ["a".repeat(5_000)])) fails Problem { field: "", .. }
}

test "a long route counts toward the limit even if it leads nowhere" {
  route = List.filled(300, "pools").join(".")
  var definitions =
    sketch("any of hosts", "a", List.filled(2_000, ""), pool_health: "any of {route}")
  definitions.types["pool"].relations["pools"] = "pool"
  expect compile(definitions) fails Problem { field: "", .. }
}
