// Compares what operators are shown with the plain version, on small random estates. Causes are
// also checked on estates that are too large for that.
import random { Rng }
import ./blame { expect_right_causes }
import ./estate
import ./model { Model }
import ./plain { draw_world, hosts, pools, services, World }
import ./sketches { hosts_up_to }

fn World.observe(self, definitions: Model) -> Situation {
  situation.observe(estate.compile(definitions), name => @statuses[name])
}

fn expect_components(world: World, now: Situation) {
  for name in pools + services {
    shown = component(now, name)
    expect shown == component(world.observe(world.as_model().beneath(name)), name)
    expect shown.health == world.health(name)
    expect shown.single_points_of_failure == hosts.filter(host => world.takes_down(host, name))
    expect shown.possible_single_points == hosts.filter(host => world.may_take_down(host, name))

    // The causes bring the outage about by themselves, and mending them ends it.
    blamed = shown.causes.map(cause => cause.machine)
    expect blamed.sorted() == world.causes(name)
    if shown.health is :down and world.is_up(name, []) {
      expect not world.is_up(name, blamed)
      expect world.is_up(name, world.hosts_that_are(:down).filter(host => not blamed.has(host)))
    }
  }
}

fn expect_services(world: World, now: Situation) {
  for shown in overview(now).services {
    expect shown.health == world.health(shown.name)
    expect shown.causes.map(cause => cause.machine).sorted() == world.causes(shown.name)
  }

  listed = single_points(now, "", 100).single_points
  for host in hosts {
    row = listed.first_where(point => point.machine == host)
    expect (row?.takes_down else []) == services.filter(name => world.takes_down(host, name))
    expect (row?.may_take_down else []) == services.filter(name => world.may_take_down(host, name))
    expect machine(now, host, none).matters == services.any(name => world.causes(name).has(host))
  }
}

fn expect_maintenance(world: World, now: Situation) {
  for name in hosts + pools + services {
    shown = maintenance(now, name)
    for service in services {
      // A service that isn't listed mustn't be affected.
      effect = shown.services.first_where(it => it.name == service)
      expect (effect?.health_during else world.health(service)) == world.health(service, [name])
      if shown.is_safe and world.health(service) is :healthy {
        expect world.health(service, [name]) is :healthy
      }
    }
  }
}

// Every view has to give the same causes, in the right order, whatever order the model is in.
fn expect_causes(world: World, now: Situation, edit rng: Rng) {
  var definitions = world.as_model(), entries = definitions.components.entry_list()
  rng.shuffle(edit entries)
  definitions.components = Map.of(entries, entry => (entry.key, entry.value))

  for summary in overview(now).services {
    name = summary.name
    shown = component(world.observe(definitions.beneath(name)), name)
    blamed = shown.causes.map(cause => cause.machine)
    expect_right_causes(
      blamed,
      world.suspects(name),
      failed => not world.is_up(name, failed),
      edit rng,
    )

    expect summary.causes == shown.causes.first_items(20) and summary.cause_count == blamed.size
    expect shown.other_failures.all(other => not blamed.has(other.machine))
    for host in world.machines {
      dependent = machine(now, host, none).services.first_where(it => it.name == name)
      expect (dependent?.is_cause else false) == blamed.has(host)
    }
  }
}

// Returns the first service's health.
fn compare(seed: u64) -> Health {
  var rng = random.new(seed)
  world = draw_world(edit rng, hosts, [:up, :up, :down, :unknown])
  now = world.observe(world.as_model())
  expect_components(world, now)
  expect_services(world, now)
  expect_maintenance(world, now)
  expect_causes(world, now, edit rng)
  now.health_of("x")
}

test "every view agrees with the plain version" (seed: u64) {
  set_time_limit(120s)
  _ = compare(seed)
}

test "the random estates have every kind of health" {
  set_time_limit(120s)
  seen = List.filled_by(300, seed => compare(u64(seed)))
  expect Health.all.all(health => seen.count(it => it == health) >= 30)
}

test "the random estates have parentheses that matter, and services that need another" {
  worlds = List.filled_by(300, seed => {
    var rng = random.new(u64(seed))
    draw_world(edit rng, hosts, [:up])
  })

  expect worlds.count(world => world.rules["portal"].written().contains(") and")) >= 30
  expect worlds.count(world => world.takes_down("y", "x")) >= 10
}

test "every view gives the right causes of a large incident" (seed: u64) {
  set_time_limit(120s)
  var rng = random.new(seed)
  world = draw_world(edit rng, hosts_up_to(30), List.filled(12, Status.down) + [:unknown, :up])
  expect_causes(world, world.observe(world.as_model()), edit rng)
}
