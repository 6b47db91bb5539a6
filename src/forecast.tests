import random
import ./plain { draw_world, hosts }
import ./plain_windows { at_risk, conflicts_at, draw_schedule, minute, minutes_of }

fn compare(seed: u64) -> List<Outlook> {
  var rng = random.new(seed)
  world = draw_world(edit rng, hosts, [:up, :up, :up, :down, :unknown])
  now = situation.observe(estate.compile(world.as_model()), name => world.statuses[name])
  schedule = draw_schedule(edit rng)
  ahead = Forecast(now, schedule, minute(0))
  schedule.values().map(window => {
    shown = ahead.outlook(window.value)
    expect shown.conflicts == conflicts_at(world, schedule, window.value, minutes_of(window.value))
    expect shown.at_risk == at_risk(world, schedule, window.value)
    shown
  })
}

test "conflicts and risks agree with the plain version" (seed: u64) {
  set_time_limit(120s)
  _ = compare(seed)
}

test "the random windows have conflicts, risks alone, and neither" {
  set_time_limit(120s)
  seen = List.filled_by(300, seed => compare(u64(seed))).flat_map(outlooks => outlooks)
  expect seen.count(it => not it.conflicts.is_empty()) >= 30
  expect seen.count(it => it.at_risk != it.conflicts) >= 30
  expect seen.count(it => it.at_risk.is_empty()) >= 30
}
