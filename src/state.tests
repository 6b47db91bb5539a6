// The first tests break each rule in `State.rules` on purpose. The routes never do, so nothing else
// would notice if a rule were weakened or removed.
import random
import ./plain { draw_world, hosts, World }
import ./plain_windows {
  at_risk, draw_window, first_conflict, minute, outages, refusal_of_end, with_end, draw_schedule,
  conflicts_at, minutes_of,
}

const report = reports.receive(none, :up, Moment.epoch(), 60s, Moment.epoch())

fn one_machine() -> State {
  var state = State {}
  state.types.put("host", ComponentType { kind: :machine })
  state.components.put("db-1", Component { type_name: "host" })
  state.reports.put("db-1", report)
  state.deadlines.put("db-1", MonotonicTime.distant_past())
  state
}

fn is_allowed(role: Role, make_edit: fn(edit State), before: State = one_machine()) -> Bool {
  var after = copy before, tx = saved_state.fake_tx("someone", Moment.epoch(), role.number)
  make_edit(edit after)
  saved_state.run_rules(before, after, edit tx)
  tx.broken_rule is none
}

test "only an architect changes the model" {
  role = each(Role.all)
  expect is_allowed(role, state => state.types.put("disk", ComponentType { kind: :machine }))
    == (role is :architect)
  expect is_allowed(role, state => state.components.remove("db-1")) == (role is :architect)
}

test "only a monitor changes a machine's report" {
  role = each(Role.all)
  expect is_allowed(role, state => state.reports.put("db-1", Report { ..report, state: :down }))
    == (role is :monitor)
  expect not is_allowed(role, state => state.reports.remove("db-1"))
}

test "only a monitor moves a report's deadline" {
  role = each(Role.all)
  expect is_allowed(role, state => state.deadlines.put("db-1", MonotonicTime.distant_future()))
    == (role is :monitor)
}

test "only an operator books or cancels a window, but anyone may remove one that has ended" {
  (role, left) = (each(Role.all), each(0s, 1s))
  window = Frozen.of(Window {
    components: ["db-1"],
    starts_at: Moment.epoch() - 1h,
    ends_at: Moment.epoch() + left,
    accepts_outage: [],
    booked_by: "someone",
  })

  var before = one_machine()
  before.windows.put("patch", window)
  expect is_allowed(role, state => state.windows.put("patch", window)) == (role is :operator)
  expect is_allowed(role, state => state.windows.remove("patch"), before)
    == (role is :operator or left == 0s)
}

test "only an operator changes a window's end" {
  (role, ends_at) = (each(Role.all), minute(each(1, 3)))
  window = Window {
    components: ["db-1"],
    starts_at: minute(0),
    ends_at: minute(2),
    accepts_outage: [],
    booked_by: "someone",
  }

  var before = one_machine()
  before.windows.put("patch", Frozen.of(window))
  changed = Frozen.of(Window { ..window, ends_at })
  expect is_allowed(role, state => state.windows.put("patch", changed), before)
    == (role is :operator)
}

test "only a machine is reported on" {
  expect not is_allowed(:monitor, state => state.reports.put("db-2", report))
}

fn may_save(new: Report) -> Bool {
  is_allowed(:monitor, state => state.reports.put("db-1", new))
}

test "a report expires within a week of its arrival" {
  expect may_save(Report { ..report, expires_at: Moment.epoch() + 168h })
  expect not may_save(Report { ..report, expires_at: Moment.epoch() + 168h + 1s })
  expect not may_save(Report { ..report, received_at: Moment.epoch() + 1s })

  // The store's time is ahead of the clock just after that's set back.
  earlier = Report { ..report, received_at: Moment.epoch() - 1s }
  expect may_save(earlier) and not may_save(Report { ..earlier, expires_at: Moment.epoch() + 168h })
}

test "a machine's time of observation never goes back" {
  expect may_save(Report { ..report, observed_at: Moment.epoch() + 1s })
  expect not may_save(Report { ..report, observed_at: Moment.epoch() - 1s })
}

test "a saved time is only given up if the clock is back before the report and its arrival" {
  (observed, received) = (each(-5s, 0s, 5s), each(-5s, 0s, 5s))
  var before = one_machine()
  before.reports.put("db-1", Report {
    ..report,
    observed_at: Moment.epoch() + observed,
    received_at: Moment.epoch() + received,
  })

  older = Report { ..report, observed_at: Moment.epoch() + observed - 1s }
  expect is_allowed(:monitor, state => state.reports.put("db-1", older), before)
    == (observed > 0s and received > 0s)
}

test "a report is removed when its machine is, or stops being a machine" {
  var state = one_machine()
  state.edit_model(
    json.decode<ModelEdit>(
      each(
        `{"components": {"db-1": null}}`,
        `{"types": {"host": {"kind": "group", "relations": {"a": "host"}, "health": "any of a"}}}`,
      )
    ),
    Moment.epoch(),
  )
  expect state.reports.size() == 0 and state.deadlines.size() == 0
}

fn save_world(edit state: State, world: World) -> Situation {
  for name, definition in world.as_model().types { state.types.put(name, definition) }
  for name, component in world.as_model().components { state.components.put(name, component) }

  situation.observe(estate.compile(state.model()), name => world.statuses[name])
}

// Cancellations leave conflicts behind, which the later bookings then meet.
test "a booking is refused just as the plain version says, and never adds an outage" (seed: u64) {
  set_time_limit(120s)
  var rng = random.new(seed), state = State {}
  world = draw_world(edit rng, hosts, [:up, :up, :up, :down, :unknown])
  situation = save_world(edit state, world)
  for i in 0..12 {
    if rng.chance(0.3) { _ = state.cancel("w{rng.below(i + 1)}", minute(0)) }
    (name, window) = (Name("w{i}"), draw_window(edit rng))
    before = state.schedule(minute(0))
    var wanted = copy before
    wanted[name] = Frozen.of(window)
    conflict = first_conflict(world, wanted, name)
    outlook = state.book(name, window, situation, minute(0)) catch refusal {
      expect refusal is :conflict(it) and conflict == it
      expect state.schedule(minute(0)) == before
      continue
    }

    expect conflict is none and state.schedule(minute(0)) == wanted
    expect outlook == Outlook { conflicts: [], at_risk: at_risk(world, wanted, window) }
    earlier = outages(world, before, minute(12))
    expect outages(world, wanted, minute(12)).all(outage => earlier.has(outage))
  }
}

type Outcome = invalid | refused | not_later | later | later_with_conflicts

// The windows are saved unchecked, so some have conflicts already, as after an edit of the model.
fn change_random_ends(seed: u64, count: Int? = none, span: Int = 6) -> List<Outcome> {
  var rng = random.new(seed), state = State {}
  world = draw_world(edit rng, hosts, [:up, :up, :up, :down, :unknown])
  situation = save_world(edit state, world)
  drawn = draw_schedule(edit rng, count, span)
  for name, window in drawn { state.windows.put(name, window) }

  drawn.keys().first_items(6).map(name => {
    ends_at = minute(rng.between(-1, span + 6))
    before = state.schedule(minute(0))
    wanted = with_end(before, name, ends_at)
    is_valid = ends_at > minute(0) and ends_at > before[name].starts_at
    conflict = refusal_of_end(world, before, name, ends_at)
    changed = state.change_end(name, ends_at, situation, minute(0)) catch refusal {
      expect if is_valid {
        refusal is :conflict(it) and conflict == it
      } else {
        refusal is :invalid("ends_at", _)
      }

      expect state.schedule(minute(0)) == before
      return if is_valid { Outcome.refused } else { Outcome.invalid }
    }

    window = wanted[name].value
    conflicts = conflicts_at(world, wanted, window, minutes_of(window))
    expect is_valid and conflict is none and state.schedule(minute(0)) == wanted
    expect changed == (window, Outlook { conflicts, at_risk: at_risk(world, wanted, window) })
    if ends_at <= before[name].ends_at { return :not_later }

    earlier = outages(world, before, minute(span + 6))
    expect outages(world, wanted, minute(span + 6)).all(outage => earlier.has(outage))
    if conflicts.is_empty() { :later } else { :later_with_conflicts }
  })
}

test "a new end is refused just as the plain version says, and a later one never adds an outage" (
  seed: u64,
) {
  set_time_limit(120s)
  _ = change_random_ends(seed)
}

test "the random ends have every outcome" {
  set_time_limit(120s)
  seen = List.filled_by(300, seed => change_random_ends(u64(seed))).flat_map(outcomes => outcomes)
  for outcome in Outcome.all { expect seen.count(it => it == outcome) >= 10 }
}

test "a new end is also judged rightly when the added time takes several batches" {
  set_time_limit(120s)
  for seed in 0..5 { _ = change_random_ends(u64(seed), count: 100, span: 200) }
}
