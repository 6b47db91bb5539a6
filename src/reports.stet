// What a monitor has said about a machine, and for how long it's believed.
import json { Json }
import ./clocks { Time }

pub type Observation = up | down
pub Observation is Json

// What's known of a machine now.
pub type Status = up | down | unknown
pub Status is Json

pub type Seconds = Int where 1 <= it <= 604_800

// What a monitor sends. `machine` is any text, since a bad name is just one that no machine has.
pub data NewReport is Json {
  machine: Text,
  state: Observation,
  ttl_seconds: Seconds,
  observed_at: Moment?,
}

// Why an entry of a batch is ignored.
pub type Reason = invalid | no_such_machine | superseded | from_the_future

// `observed_at` is by a monitor's clock, if one gave a time. The others are by ours.
pub data Report { state: Observation, observed_at: Moment, received_at: Moment, expires_at: Moment }
pub Report is Json

// The report to keep in place of `saved`. Unless the clock has been set back, its time of
// observation is never before the saved one's, since that would make room for a late `up`.
pub fn receive(
  saved: Report?,
  state: Observation,
  date: Moment,
  time_to_live: Duration,
  now: Moment,
) -> Report {
  // Neither a delay nor a clock that's ahead makes a report last longer.
  claim result.expires_at <= now + time_to_live
  claim result.expires_at <= date + time_to_live <= result.observed_at + time_to_live

  observed_at = match saved {
    some(it) if step_back(it, now) == 0s => max(it.observed_at, date)
    else => date
  }

  Report { state, observed_at, received_at: now, expires_at: min(date, now) + time_to_live }
}

// When a report expires by the steady clock.
pub fn deadline(report: Report, time: Time) -> MonotonicTime {
  time.steady + (report.expires_at - time.wall)
}

// A report is still believed if the wall clock is set back to this long before it arrived.
const max_step_back = 60s

// If the wall clock is further behind than that, newer reports may be being ignored as from the
// future, so this one isn't believed.
pub fn status_at(report: Report?, steady_expiry: MonotonicTime?, time: Time) -> Status {
  (some(latest), some(expiry)) = (report, steady_expiry) else return :unknown
  if time.steady >= expiry or time.wall >= latest.expires_at { return :unknown }
  if latest.received_at > time.wall + max_step_back { return :unknown }
  match latest.state {
    :up => :up
    :down => :down
  }
}

// Whether a new report with this state and date may take the saved one's place.
pub fn may_replace(saved: Report, state: Observation, date: Moment, now: Moment) -> Bool {
  if date >= saved.observed_at { return true }

  // The saved one can't have been observed after it arrived, whatever its date, so a `down` from
  // since then may be the newer.
  if state is :down and date >= saved.received_at { return true }

  // This one looks late. It's only taken if the clock has been set back, or the saved one would
  // block the others until the clock caught up. But a small step back mustn't let a late `up` hide
  // a `down` that's still believed.
  would_hide_down = state is :up and saved.state is :down
  step_back(saved, now) > if would_hide_down { max_step_back } else { 0s }
}

// How far the clock has been set back to before both a report's date and its arrival. It's zero if
// the clock has reached either.
fn step_back(saved: Report, now: Moment) -> Duration {
  max(min(saved.observed_at, saved.received_at) - now, 0s)
}
