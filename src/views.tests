// Compares what operators are shown with the plain version, on small random estates. Causes are
// also checked on estates that are too large for that.
import random { Rng }
import ./blame { expect_right_causes }
import ./estate
import ./model { Model }
import ./plain { draw_world, hosts, pools, services, World }
import ./plain_windows { draw_schedule, minute, open_windows }
import ./sketches { hosts_up_to }

fn World.observe(self, definitions: Model) -> Situation {
  situation.observe(estate.compile(definitions), name => @statuses[name])
}

fn World.failures(self, open: OpenWindows, machines: [Name]) -> List<Failure> {
  machines.map(machine => Failure {
    machine,
    state: @statuses[machine],
    in_maintenance: open.components.has(machine),
  })
}

fn World.conditions(self, name: Name) -> List<ConditionView> {
  @terms(name).map(term => {
    (least, most) = @amount_range(name, term)
    ConditionView {
      condition: term.written(),
      needed: @needed(name, term),
      working: least,
      unknown: most - least,
    }
  })
}

// The services that depend on a component, with the worst `health` first.
fn World.dependents(self, name: Name, health: fn(Name) -> Health) -> List<Name> {
  above = services.filter(service => @beneath(service).has(name))
  [Health.down, :unknown, :healthy].flat_map(wanted => above.filter(it => health(it) == wanted))
}

fn expect_components(world: World, situation: Situation, open: OpenWindows) {
  for name in hosts + pools + services {
    shown = component(situation, open, name)
    expect shown == component(world.observe(world.as_model().beneath(name)), open, name)
    expect shown.health == world.health(name)
    expect shown.conditions == world.conditions(name)
    expect shown.single_points_of_failure == hosts.filter(host => world.takes_down(host, name))
    expect shown.possible_single_points == hosts.filter(host => world.may_take_down(host, name))

    // The causes bring the outage about by themselves, and mending them ends it.
    blamed = shown.causes.map(cause => cause.machine)
    expect blamed.sorted() == world.causes(name) and shown.causes == world.failures(open, blamed)
    if shown.health is :down and world.is_up(name, []) {
      expect not world.is_up(name, blamed)
      expect world.is_up(name, world.hosts_that_are(:down).filter(host => not blamed.has(host)))
    }

    beneath = world.beneath(name)
    failed = hosts.filter(host => beneath.has(host) and world.statuses[host] is not :up)
    expect shown.other_failures == world.failures(open, failed.filter(host => not blamed.has(host)))
  }
}

fn expect_services(world: World, situation: Situation, open: OpenWindows) {
  listed = overview(situation, open).services
  expect listed.map(it => it.name) == services.sorted_by(name => Int(world.health(name)))
  for shown in listed {
    expect shown.health == world.health(shown.name)
    expect shown.causes.map(cause => cause.machine).sorted() == world.causes(shown.name)
  }
}

fn expect_machines(world: World, situation: Situation, open: OpenWindows) {
  healths = Map.of(services, name => (name, world.health(name)))
  causes = Map.of(services, name => (name, world.causes(name)))
  for host in hosts {
    shown = machine(situation, open, host, none)
    expect shown.state == world.statuses[host]
    expect shown.matters == services.any(name => causes[name].has(host))
    expect shown.services == world.dependents(host, name => healths[name]).map(name => {
      Dependent { name, health: healths[name], is_cause: causes[name].has(host) }
    })
  }
}

// The pages have to add up to the whole list.
fn expect_single_points(world: World, situation: Situation, limit: Int) {
  var listed = List<SinglePoint>(), after: Text? = ""
  while after is some(last) {
    page = single_points(situation, last, limit)
    expect page.single_points.size <= limit
    listed += page.single_points
    after = copy page.next
  }

  points = hosts.map(host => SinglePoint {
    machine: host,
    state: world.statuses[host],
    takes_down: services.filter(name => world.takes_down(host, name)),
    may_take_down: services.filter(name => world.may_take_down(host, name)),
  })

  expect listed == points.filter(it => it.takes_down.size + it.may_take_down.size > 0)
}

fn expect_maintenance(world: World, situation: Situation, open: OpenWindows) {
  out = open.components.keys()
  healths = Map.of(services, service => (service, world.health(service)))
  planned = Map.of(services, service => (service, world.health(service, out)))
  for name in hosts + pools + services {
    shown = maintenance(situation, open, name)
    during = Map.of(services, service => (service, world.health(service, out + [name])))
    effects = world.dependents(name, service => during[service]).map(service => {
      Effect { name: service, health_now: healths[service], health_during: during[service] }
    })

    expect shown.services == effects and shown.windows == open.names
    expect shown.is_safe == effects.all(effect => effect.health_during is :healthy)
    if shown.is_safe { expect maintenance(situation, OpenWindows {}, name).is_safe }
    for service in services {
      // A service that isn't listed mustn't be affected.
      effect = shown.services.first_where(it => it.name == service)
      expect (effect?.health_during else planned[service]) == during[service]
      if shown.is_safe and planned[service] is :healthy { expect during[service] is :healthy }
    }
  }
}

// Every view has to give the same causes, in the right order, whatever order the model is in.
fn expect_causes(world: World, situation: Situation, open: OpenWindows, edit rng: Rng) {
  var definitions = world.as_model(), entries = definitions.components.entry_list()
  rng.shuffle(edit entries)
  definitions.components = Map.of(entries, entry => (entry.key, entry.value))

  for summary in overview(situation, open).services {
    name = summary.name
    shown = component(world.observe(definitions.beneath(name)), open, name)
    blamed = shown.causes.map(cause => cause.machine)
    expect_right_causes(
      blamed,
      world.suspects(name),
      failed => not world.is_up(name, failed),
      edit rng,
    )

    expect summary.causes == shown.causes.first_items(20) and summary.cause_count == blamed.size
    expect shown.other_failures.all(other => not blamed.has(other.machine))
    for host in world.machines {
      dependent = machine(situation, open, host, none).services.first_where(it => it.name == name)
      expect (dependent?.is_cause else false) == blamed.has(host)
    }
  }
}

// Returns the first service's health.
fn compare(seed: u64) -> Health {
  var rng = random.new(seed)
  world = draw_world(edit rng, hosts, [:up, :up, :down, :unknown])
  situation = world.observe(world.as_model())
  open = open_windows(draw_schedule(edit rng), minute(0))
  expect_components(world, situation, open)
  expect_services(world, situation, open)
  expect_machines(world, situation, open)
  expect_single_points(world, situation, limit: rng.between(1, 6))
  expect_maintenance(world, situation, OpenWindows {})
  expect_maintenance(world, situation, open)
  expect_causes(world, situation, open, edit rng)
  situation.health_of("x")
}

test "every view agrees with the plain version" (seed: u64) {
  set_time_limit(120s)
  _ = compare(seed)
}

test "the single points during maintenance agree with the plain version" (seed: u64) {
  set_time_limit(120s)
  var rng = random.new(seed)
  world = draw_world(edit rng, hosts, [:up, :up, :up, :up, :down, :unknown])
  situation = world.observe(world.as_model())
  for name in hosts + pools + services {
    expect_single_points(world.without(name), without(situation, name), limit: 100)
  }
}

test "the random estates have every kind of health" {
  set_time_limit(120s)
  seen = List.filled_by(300, seed => compare(u64(seed)))
  expect Health.all.all(health => seen.count(it => it == health) >= 30)
}

test "the random estates have parentheses that matter, and services that need another" {
  worlds = List.filled_by(300, seed => {
    var rng = random.new(u64(seed))
    draw_world(edit rng, hosts, [:up])
  })

  expect worlds.count(world => world.rules["portal"].written().contains(") and")) >= 30
  expect worlds.count(world => world.takes_down("y", "x")) >= 10
}

test "every view gives the right causes of a large incident" (seed: u64) {
  set_time_limit(120s)
  var rng = random.new(seed)
  world = draw_world(edit rng, hosts_up_to(30), List.filled(12, Status.down) + [:unknown, :up])
  expect_causes(world, world.observe(world.as_model()), OpenWindows {}, edit rng)
}
