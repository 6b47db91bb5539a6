// Random windows, and a plain version of what they would do. It follows README.md's section on
// maintenance windows, and tries every minute. Times are whole minutes, and few enough that windows
// often start or end together.
import random { Rng }
import ./forecast { Conflict }
import ./names { Name }
import ./plain { hosts, pools, services, World }
import ./windows { OpenWindows, Schedule, Window }

pub fn minute(count: Int) -> Moment { Moment.epoch() + 1m * count }

// It hasn't ended by minute 0, but may have started. It starts by minute `span`.
pub fn draw_window(edit rng: Rng, span: Int = 6) -> Window {
  names = hosts + hosts + pools + services
  components = List.filled_by(rng.between(1, 2), _ => copy names[rng.below(names.size)])
  start = rng.between(-2, span)
  var accepts_outage = List<Name>()
  for service in services {
    if rng.chance(0.3) { accepts_outage.push(service) }
  }

  Window {
    components: Set.of(components).keys().sorted(),
    starts_at: minute(start),
    ends_at: minute(max(start, 0) + rng.between(1, 5)),
    accepts_outage,
    booked_by: "olga",
  }
}

// There are up to 6 windows, unless `count` says how many.
pub fn draw_schedule(edit rng: Rng, count: Int? = none, span: Int = 6) -> Schedule {
  var schedule = Schedule()
  for i in 0..(count else rng.below(7)) {
    schedule["w{i}"] = Frozen.of(draw_window(edit rng, span))
  }

  schedule
}

pub fn open_at(schedule: Schedule, moment: Moment) -> List<Name> {
  schedule.keys()
    .filter(name => schedule[name].starts_at <= moment < schedule[name].ends_at)
    .sorted()
}

pub fn out_at(schedule: Schedule, moment: Moment) -> List<Name> {
  open_at(schedule, moment).flat_map(name => schedule[name].components)
}

pub fn is_excused(schedule: Schedule, moment: Moment, service: Name) -> Bool {
  open_at(schedule, moment).any(name => schedule[name].accepts_outage.has(service))
}

fn minutes_before(end: Moment) -> List<Moment> {
  List.filled_by(end.seconds() / 60, i => minute(i))
}

// From minute 0 on.
pub fn minutes_of(window: Window) -> List<Moment> {
  minutes_before(window.ends_at).filter(it => it >= window.starts_at)
}

fn considered(world: World, window: Window) -> List<Name> {
  services.filter(service => {
    world.is_up(service, []) and window.components.any(it => world.beneath(service).has(it))
  })
}

pub fn conflicts_at(
  world: World,
  schedule: Schedule,
  window: Window,
  moments: [Moment],
) -> List<Name> {
  considered(world, window).filter(service => moments.any(moment => {
    not world.is_up(service, out_at(schedule, moment)) and not is_excused(schedule, moment, service)
  }))
}

pub fn at_risk(world: World, schedule: Schedule, window: Window) -> List<Name> {
  considered(world, window).filter(service => minutes_of(window).any(moment => {
    world.health(service, out_at(schedule, moment)) is not :healthy
      and not is_excused(schedule, moment, service)
  }))
}

pub fn first_conflict(world: World, schedule: Schedule, name: Name) -> Conflict? {
  window = schedule[name].value
  for at in minutes_of(window) {
    lost = conflicts_at(world, schedule, window, [at])
    if not lost.is_empty() { return describe(world, schedule, name, at, lost) }
  }

  none
}

fn describe(world: World, schedule: Schedule, name: Name, at: Moment, lost: [Name]) -> Conflict {
  needed = lost.flat_map(service => world.beneath(service).keys())
  involved = open_at(schedule, at).filter(other => {
    other != name and schedule[other].components.any(it => needed.has(it))
  })

  Conflict { at, services: lost, windows: involved }
}

pub fn with_end(schedule: Schedule, name: Name, ends_at: Moment) -> Schedule {
  var changed = copy schedule
  changed[name] = Frozen.of(Window { ..schedule[name].value, ends_at })
  changed
}

// Why a window can't have this end, if it's a later one that adds an outage.
pub fn refusal_of_end(world: World, before: Schedule, name: Name, ends_at: Moment) -> Conflict? {
  if ends_at <= before[name].ends_at { return none }
  wanted = with_end(before, name, ends_at)
  earlier = outages(world, before, ends_at)
  added = outages(world, wanted, ends_at).filter(outage => not earlier.has(outage))
  (at, _) = try added.first()
  describe(world, wanted, name, at, added.filter(it => it.0 == at).map(it => it.1))
}

// Every outage that no open window accepts, with every other machine up, whatever it depends on.
pub fn outages(world: World, schedule: Schedule, end: Moment) -> List<(Moment, Name)> {
  minutes_before(end).flat_map(moment => {
    services
      .filter(
        it => not world.is_up(it, out_at(schedule, moment)) and not is_excused(schedule, moment, it)
      )
      .map(service => (moment, service))
  })
}

pub fn open_windows(schedule: Schedule, moment: Moment) -> OpenWindows {
  OpenWindows { names: open_at(schedule, moment), components: Set.of(out_at(schedule, moment)) }
}

// What's left once some time has passed, with minute 0 moved to then.
pub fn after(schedule: Schedule, passed: Duration) -> Schedule {
  var left = Schedule()
  for name, it in schedule {
    moved = Window { ..it.value, starts_at: it.starts_at - passed, ends_at: it.ends_at - passed }
    if moved.ends_at > minute(0) { left[name] = Frozen.of(moved) }
  }

  left
}
