fn at(seconds: Int) -> Moment { Moment.from_seconds(seconds) }

fn report(state: Observation, seconds: Int) -> Report {
  Report { state, observed_at: at(seconds), expires_at: at(seconds + 60) }
}

test "a report is believed from when it was observed until it expires" {
  expect status_at(none, at(100)) == :unknown
  expect status_at(report(:up, 100), at(99)) == :unknown
  expect status_at(report(:up, 100), at(100)) == :up
  expect status_at(report(:down, 100), at(159)) == :down
  expect status_at(report(each(Observation.all), 100), at(160)) == :unknown
}

test "a report gives way to one that's as new, or to any if it's from the future" {
  expect may_replace(report(:down, 100), report(:up, 100), at(100))
  expect not may_replace(report(:down, 100), report(:up, 99), at(500))
  expect may_replace(report(:up, 100), report(:down, 50), at(50))
}
