import random { Rng }
import ./blame { expect_right_causes }
import ./model { Model }
import ./names { Name }
import ./plain { draw_world }
import ./sketches { hosts_up_to, letters, sketch, status_of, switched_nodes }
import ./situation
import ./estate

fn blamed(definitions: Model, down: Str, unknown: Str = "") -> Text {
  situation = situation.observe(estate.compile(definitions), name => status_of(name, down, unknown))
  situation.causes("app").join("")
}

test "a failure that redundancy has absorbed isn't blamed" {
  definitions = sketch("all of hosts and all of pools", "a", ["bc", "de"])
  expect blamed(definitions, "b") == ""
  expect blamed(definitions, "ab") == "a"
  expect blamed(definitions, "abde") == "ade"
}

test "failures that are equally at fault are all blamed" {
  expect blamed(sketch("2 of hosts", "abc"), "abc") == "abc"
}

test "a failure that another only hides isn't blamed" {
  // Both pools need s, and losing a would only cost one of them.
  expect blamed(sketch("any of pools", "", ["as", "bs"], pool_health: "all of hosts"), "as") == "s"
}

test "an unknown machine is blamed for doubt, but not for an outage" {
  expect blamed(sketch("2 of hosts", "abc"), "a", unknown: "b") == "ab"
  expect blamed(sketch("2 of hosts", "abc"), "ac", unknown: "b") == "ac"
}

test "no failure is blamed if the service would be down without any" {
  expect blamed(sketch("3 of hosts", "ab"), "a") == ""
}

test "no failure is blamed in a large incident either, if the service would be down without any" {
  many = "abcdefghijklmnopqrstuvw"
  expect blamed(sketch("24 of hosts", many), many) == ""
}

test "a failure that's enough alone comes first" {
  expect blamed(sketch("all of hosts and any of pools.hosts", "z", ["ab"]), "abz") == "zab"
}

fn blamed_for_payments(definitions: Model, down: [Name]) -> List<Name> {
  failed = Set.of(down)
  whole = estate.compile(definitions)
  situation.observe(whole, name => if failed.has(name) { :down } else { :up }).causes("payments")
}

test "a dead switch is the only cause, however many of the hosts behind it are down too" {
  (nodes, down) = each((25, 10), (25, 20), (5_000, 4_000))
  expect blamed_for_payments(switched_nodes(nodes, ["sw"]), hosts_up_to(down) + ["sw"]) == ["sw"]
}

test "two switches that are only enough together come before the hosts behind them" {
  switches: List<Name> = ["sw-a", "sw-b"]
  causes = blamed_for_payments(switched_nodes(25, switches), hosts_up_to(20) + switches)
  expect causes.first_items(2) == switches
}

test "a dead switch hides the hosts behind it, even if other failures are enough too" {
  hosts = "abcdefghijklmnopqrt"
  pools = letters(hosts + "u").map(host => "{host}s")
  definitions = sketch(
    "any of pools and any of hosts",
    "yz",
    pools.map(pool => pool[..]),
    pool_health: "all of hosts",
  )
  expect blamed(definitions, hosts + "syz") == "syz"
}

test "a large incident still leaves out failures that were absorbed" {
  many = "abcdefghijklmnopqrstuvw"
  expect blamed(sketch("any of hosts and all of pools", many, ["xy"]), many + "x") == many
}

test "a group that's down for maintenance isn't blamed on its machines" {
  whole = estate.compile(sketch("any of pools", "", ["ab", "c"]))
  situation = situation.observe(whole, name => status_of(name, "c"))
  expect situation.without(["p0"]).causes("app") == ["c"]
}

test "a small incident's causes are exact, however many groups have failed in the same way" {
  switches: List<Name> = ["sw-a", "sw-b"]
  down = hosts_up_to(8) + switches
  expect blamed_for_payments(switched_nodes(5_000, switches), down) == switches
}

test "components that are asked about together each get their own causes" (seed: u64) {
  var rng = random.new(seed)
  world = draw_world(edit rng, plain.hosts, [:up, :down, :down, :unknown, :unknown])
  situation = situation.observe(estate.compile(world.as_model()), name => world.statuses[name])
  for name, causes in situation.summarize_causes(
    plain.hosts + plain.pools + plain.services,
    it => it.sorted(),
  ) {
    expect causes == world.causes(name)
  }
}

// The machines come first. The other gates share their inputs, and most need all of them or any.
fn draw_circuit(edit rng: Rng, machines: Size) -> Circuit {
  var wiring = Circuit()
  for _ in 0..machines { _ = wiring.add(Gate { needed: 0, inputs: [] }) }
  for at in machines..machines + rng.between(1, 25) {
    inputs = List.filled_by(rng.between(1, [3, 7, 20][rng.below(3)]), _ => {
      lowest = if rng.chance(0.5) { 0 } else { max(at - 6, 0) }
      Input { gate: rng.between(lowest, at - 1), weight: rng.between(1, 3) }
    })

    total = inputs.sum(input => input.weight)
    needed = [1, total, rng.between(1, total), rng.between(1, total + 1)][rng.below(4)]
    _ = wiring.add(Gate { needed, inputs })
  }

  wiring
}

fn only_off(wiring: Circuit, failures: [Size]) -> List<Bool> {
  var off = List.filled(wiring.gates.size, false)
  for failure in failures { off[failure] = true }
  off
}

// Returns the last gate's causes.
fn check_random_incident(seed: u64) -> List<Size> {
  var rng = random.new(seed)
  machines = rng.between(1, 40)
  wiring = draw_circuit(edit rng, machines)
  share_down = [0.4, 0.8, 1.0][rng.below(3)]
  failures = List.filled_by(machines, at => Size(at)).filter(_ => rng.chance(share_down))

  off = only_off(wiring, failures)
  top = wiring.gates.size - 1
  outage = Outage(wiring, off, wiring.evaluate(off))
  causes = if outage.positions[top] is some(at) { of_failure(outage, at) } else { [] }
  expect_right_causes(
    causes,
    failures,
    set => not wiring.evaluate(only_off(wiring, set))[top],
    edit rng,
  )
  causes
}

test "the causes are right in any circuit" (seed: u64) { _ = check_random_incident(seed) }

test "the random circuits have large incidents as well as small ones" {
  set_time_limit(120s)
  sizes = List.filled_by(1_000, seed => check_random_incident(u64(seed)).size)
  expect sizes.count(size => size > 18) >= 30 and sizes.count(size => 1 < size < 6) >= 30
}
