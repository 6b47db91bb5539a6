import ./sketches { sketch }

test "groups that share a machine can't be counted" {
  expect check_counts(estate.compile(sketch("2 of pools", "", ["ab", "c", "bd"]))) fails Problem {
    field: "components.app",
    message: "'2 of pools' would count b twice, as p0 and as p2: continue the route to the machines that should be counted",
  }
}

test "a machine can't be counted both by itself and as a group" {
  expect check_counts(estate.compile(sketch("2 of hosts + pools", "a", ["a"]))) fails Problem { .. }
}

test "groups can be counted if they share nothing" {
  check_counts(estate.compile(sketch("2 of hosts + pools", "a", ["bc", "d"])))
}

test "groups may share a machine if they aren't what's counted" {
  health = each("any of pools", "1 of pools", "all of pools", "2 of pools.hosts")
  check_counts(estate.compile(sketch(health, "", ["ab", "a"])))
}
