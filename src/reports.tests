fn at(seconds: Int) -> Moment { Moment.from_seconds(seconds) }

fn report(state: Observation, seconds: Int) -> Report {
  receive(state, at(seconds), 60s, at(seconds))
}

test "a report is believed from when it arrives until it expires" {
  expect status_at(none, at(100)) == :unknown
  expect status_at(report(:up, 100), at(99)) == :unknown
  expect status_at(report(:up, 100), at(100)) == :up
  expect status_at(report(:down, 100), at(159)) == :down
  expect status_at(report(each(Observation.all), 100), at(160)) == :unknown
}

test "a report gives way to one that's as new, or to any if it's from the future" {
  expect may_replace(report(:down, 100), at(100), at(100))
  expect not may_replace(report(:down, 100), at(99), at(500))
  expect may_replace(report(:up, 100), at(50), at(50))
}

test "a clock that's ahead doesn't lengthen a report's life, or block one that has no time" {
  early = receive(:up, at(150), 60s, at(100))
  expect status_at(early, at(100)) == :up and status_at(early, at(160)) == :unknown
  expect presumed_time(early, at(101)) == at(150) and presumed_time(early, at(151)) == at(151)
  expect presumed_time(early, at(99)) == at(99)
}
