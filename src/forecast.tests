import random
import ./plain { draw_world, hosts }
import ./plain_windows { at_risk, conflicts_at, draw_schedule, first_conflict, minute, minutes_of }

fn compare(seed: u64, count: Int? = none, span: Int = 6) -> List<Outlook> {
  var rng = random.new(seed)
  world = draw_world(edit rng, hosts, [:up, :up, :up, :down, :unknown])
  situation = situation.observe(estate.compile(world.as_model()), name => world.statuses[name])
  schedule = draw_schedule(edit rng, count, span)
  ahead = Forecast(situation, schedule, minute(0))
  schedule.map((name, window) => {
    shown = ahead.outlook(name)
    expect shown.conflicts == conflicts_at(world, schedule, window.value, minutes_of(window.value))
    expect shown.at_risk == at_risk(world, schedule, window.value)
    expect ahead.first_conflict(name) == first_conflict(world, schedule, name)
    shown
  })
}

test "conflicts and risks agree with the plain version" (seed: u64) {
  set_time_limit(120s)
  _ = compare(seed)
}

test "the random windows have conflicts, risks alone, and neither" {
  set_time_limit(120s)
  seen = List.filled_by(300, seed => compare(u64(seed))).flat_map(outlooks => outlooks)
  expect seen.count(it => not it.conflicts.is_empty()) >= 30
  expect seen.count(it => it.at_risk != it.conflicts) >= 30
  expect seen.count(it => it.at_risk.is_empty()) >= 30
}

test "they also agree when the windows and their moments take several passes" {
  set_time_limit(120s)
  count = each(max_cases, max_cases + 1, 150)
  for seed in 0..10 { expect compare(u64(seed), count, span: 200).size == count }
}
