fn at(seconds: Int) -> Moment { Moment.from_seconds(seconds) }

fn report(state: Observation, seconds: Int) -> Report {
  receive(none, state, at(seconds), 60s, at(seconds))
}

fn clocks_at(wall: Int, steady: Int) -> Time {
  Time { wall: at(wall), steady: MonotonicTime.distant_past() + Duration.from_seconds(steady) }
}

// The clocks agreed when the report arrived.
fn status(saved: Report, time: Time) -> Status {
  arrived = saved.received_at.seconds()
  status_at(saved, deadline(saved, clocks_at(arrived, arrived)), time)
}

test "a report is believed from when it arrives until it expires" {
  expect status_at(none, none, clocks_at(100, 100)) == :unknown
  expect status(report(:up, 100), clocks_at(100, 100)) == :up
  expect status(report(:down, 100), clocks_at(159, 159)) == :down
  expect status(report(each(Observation.all), 100), clocks_at(160, 160)) == :unknown
}

test "a report expires as soon as either clock says so" {
  expect status(report(:up, 100), each(clocks_at(160, 101), clocks_at(101, 160))) == :unknown
}

test "a report isn't believed without a deadline, or over a minute before it arrived" {
  expect status_at(report(:up, 100), none, clocks_at(100, 100)) == :unknown
  expect status(report(:up, 100), clocks_at(40, 100)) == :up
  expect status(report(:up, 100), clocks_at(39, 100)) == :unknown
}

test "a report gives way to one that's as new, or to any if it's from the future" {
  state = each(Observation.all)
  expect may_replace(report(:down, 100), state, at(100), at(100))
  expect not may_replace(report(:down, 100), state, at(99), at(500))
  expect may_replace(report(:up, 100), state, at(50), at(50))
}

test "a down from the future only gives way to an older up once it's no longer believed" {
  expect may_replace(report(:down, 100), :down, at(99), at(99))
  expect not may_replace(report(:down, 100), :up, at(40), at(40))
  expect may_replace(report(:down, 100), :up, at(39), at(39))
}

test "a clock that's ahead doesn't lengthen a report's life, or block one that has no time" {
  early = receive(none, :up, at(150), 60s, at(100))
  expect status(early, clocks_at(100, 100)) == :up
    and status(early, clocks_at(160, 160)) == :unknown
  for (arrived, observed) in [(101, 150), (151, 151), (99, 99)] {
    expect receive(early, :up, at(arrived), 60s, at(arrived)).observed_at == at(observed)
  }
}
