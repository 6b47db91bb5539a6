import ./model { Model }
import ./names { Name }
import ./sketches { hosts_up_to, sketch, status_of, switched_nodes }
import ./situation
import ./estate

fn blamed(definitions: Model, down: Str, unknown: Str = "") -> Text {
  now = situation.observe(estate.compile(definitions), name => status_of(name, down, unknown))
  now.causes("app").join("")
}

test "a failure that redundancy has absorbed isn't blamed" {
  definitions = sketch("all of hosts and all of pools", "a", ["bc", "de"])
  expect blamed(definitions, "b") == ""
  expect blamed(definitions, "ab") == "a"
  expect blamed(definitions, "abde") == "ade"
}

test "failures that are equally at fault are all blamed" {
  expect blamed(sketch("2 of hosts", "abc"), "abc") == "abc"
}

test "a failure that another only hides isn't blamed" {
  // Both pools need s, and losing a would only cost one of them.
  expect blamed(sketch("any of pools", "", ["as", "bs"], pool_health: "all of hosts"), "as") == "s"
}

test "an unknown machine is blamed for doubt, but not for an outage" {
  expect blamed(sketch("2 of hosts", "abc"), "a", unknown: "b") == "ab"
  expect blamed(sketch("2 of hosts", "abc"), "ac", unknown: "b") == "ac"
}

test "no failure is blamed if the service would be down without any" {
  expect blamed(sketch("3 of hosts", "ab"), "a") == ""
}

test "no failure is blamed in a large incident either, if the service would be down without any" {
  many = "abcdefghijklmnopqrstuvw"
  expect blamed(sketch("24 of hosts", many), many) == ""
}

test "a failure that's enough alone comes first" {
  expect blamed(sketch("all of hosts and any of pools.hosts", "z", ["ab"]), "abz") == "zab"
}

fn blamed_for_payments(definitions: Model, down: [Name]) -> List<Name> {
  failed = Set.of(down)
  whole = estate.compile(definitions)
  situation.observe(whole, name => if failed.has(name) { :down } else { :up }).causes("payments")
}

test "a dead switch is the only cause, however many of the hosts behind it are down too" {
  (nodes, down) = each((25, 10), (25, 20), (5_000, 4_000))
  expect blamed_for_payments(switched_nodes(nodes, ["sw"]), hosts_up_to(down) + ["sw"]) == ["sw"]
}

test "two switches that are only enough together come before the hosts behind them" {
  switches: List<Name> = ["sw-a", "sw-b"]
  causes = blamed_for_payments(switched_nodes(25, switches), hosts_up_to(20) + switches)
  expect causes.first_items(2) == switches
}

test "a large incident still leaves out failures that were absorbed" {
  many = "abcdefghijklmnopqrstuvw"
  expect blamed(sketch("any of hosts and all of pools", many, ["xy"]), many + "x") == many
}

test "a group that's down for maintenance isn't blamed on its machines" {
  whole = estate.compile(sketch("any of pools", "", ["ab", "c"]))
  now = situation.observe(whole, name => status_of(name, "c"))
  expect now.without("p0").causes("app") == ["c"]
}
