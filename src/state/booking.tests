// Compares bookings and new ends with the plain version, on small random estates.
import random
import ../plain { draw_world, hosts, World }
import ../plain_windows {
  at_risk, draw_window, first_conflict, minute, outages, refusal_of_end, with_end, draw_schedule,
  conflicts_at, minutes_of,
}

fn save_world(edit state: State, world: World) -> Situation {
  for name, definition in world.as_model().types { state.types.put(name, definition) }
  for name, component in world.as_model().components { state.components.put(name, component) }

  situation.observe(estate.compile(state.model()), name => world.statuses[name])
}

// Cancellations leave conflicts behind, which the later bookings then meet.
test "a booking is refused just as the plain version says, and never adds an outage" (seed: u64) {
  set_time_limit(120s)
  var rng = random.new(seed), state = State {}
  world = draw_world(edit rng, hosts, [:up, :up, :up, :down, :unknown])
  situation = save_world(edit state, world)
  for i in 0..12 {
    if rng.chance(0.3) { _ = state.cancel("w{rng.below(i + 1)}", minute(0)) }
    (name, window) = (Name("w{i}"), draw_window(edit rng))
    before = state.schedule(minute(0))
    var wanted = copy before
    wanted[name] = Frozen.of(window)
    conflict = first_conflict(world, wanted, name)
    outlook = state.book(name, window, situation, minute(0)) catch refusal {
      expect refusal is :conflict(it) and conflict == it
      expect state.schedule(minute(0)) == before
      continue
    }

    expect conflict is none and state.schedule(minute(0)) == wanted
    expect outlook == Outlook { conflicts: [], at_risk: at_risk(world, wanted, window) }
    earlier = outages(world, before, minute(12))
    expect outages(world, wanted, minute(12)).all(outage => earlier.has(outage))
  }
}

type Outcome = invalid | refused | not_later | later | later_with_conflicts

// The windows are saved unchecked, so some have conflicts already, as after an edit of the model.
fn change_random_ends(seed: u64, count: Int? = none, span: Int = 6) -> List<Outcome> {
  var rng = random.new(seed), state = State {}
  world = draw_world(edit rng, hosts, [:up, :up, :up, :down, :unknown])
  situation = save_world(edit state, world)
  drawn = draw_schedule(edit rng, count, span)
  for name, window in drawn { state.windows.put(name, window) }

  drawn.keys().first_items(6).map(name => {
    ends_at = minute(rng.between(-1, span + 6))
    before = state.schedule(minute(0))
    wanted = with_end(before, name, ends_at)
    is_valid = ends_at > minute(0) and ends_at > before[name].starts_at
    conflict = refusal_of_end(world, before, name, ends_at)
    changed = state.change_end(name, ends_at, situation, minute(0)) catch refusal {
      expect if is_valid {
        refusal is :conflict(it) and conflict == it
      } else {
        refusal is :invalid("ends_at", _)
      }

      expect state.schedule(minute(0)) == before
      return if is_valid { Outcome.refused } else { Outcome.invalid }
    }

    window = wanted[name].value
    conflicts = conflicts_at(world, wanted, window, minutes_of(window))
    expect is_valid and conflict is none and state.schedule(minute(0)) == wanted
    expect changed == (window, Outlook { conflicts, at_risk: at_risk(world, wanted, window) })
    if ends_at <= before[name].ends_at { return :not_later }

    earlier = outages(world, before, minute(span + 6))
    expect outages(world, wanted, minute(span + 6)).all(outage => earlier.has(outage))
    if conflicts.is_empty() { :later } else { :later_with_conflicts }
  })
}

test "a new end is refused just as the plain version says, and a later one never adds an outage" (
  seed: u64,
) {
  set_time_limit(120s)
  _ = change_random_ends(seed)
}

test "the random ends have every outcome" {
  set_time_limit(120s)
  seen = List.filled_by(300, seed => change_random_ends(u64(seed))).flat_map(outcomes => outcomes)
  for outcome in Outcome.all { expect seen.count(it => it == outcome) >= 10 }
}

test "a new end is also judged rightly when the added time takes several passes" {
  set_time_limit(120s)
  for seed in 0..5 { _ = change_random_ends(u64(seed), count: 100, span: 200) }
}
