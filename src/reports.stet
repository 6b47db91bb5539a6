// What a monitor has said about a machine, and for how long it's believed.
import json { Json }
import ./clocks { Time }

pub type Observation = up | down
pub Observation is Json

// What's known of a machine now.
pub type Status = up | down | unknown
pub Status is Json

// `observed_at` is by a monitor's clock, if one gave a time. The others are by ours.
pub data Report { state: Observation, observed_at: Moment, received_at: Moment, expires_at: Moment }
pub Report is Json

// The report to keep in place of `saved`. It takes over the saved time of observation if its own
// date looks older, since going back would make room for a late `up`.
pub fn receive(
  saved: Report?,
  state: Observation,
  date: Moment,
  time_to_live: Duration,
  now: Moment,
) -> Report {
  // Neither a delay nor a clock that's ahead makes a report last longer.
  claim result.expires_at <= now + time_to_live
  claim result.expires_at <= date + time_to_live <= result.observed_at + time_to_live

  observed_at = if saved is some(it) and looks_older(date, it, now) { it.observed_at } else { date }
  Report { state, observed_at, received_at: now, expires_at: min(date, now) + time_to_live }
}

// When a report expires by the steady clock.
pub fn deadline(report: Report, now: Time) -> MonotonicTime {
  now.steady + (report.expires_at - now.wall)
}

// A report is still believed if the wall clock is set back to this long before it arrived.
const max_step_back = 60s

// If the wall clock is further behind than that, newer reports may be being ignored as from the
// future, so this one isn't believed.
pub fn status_at(report: Report?, steady_expiry: MonotonicTime?, now: Time) -> Status {
  (some(latest), some(expiry)) = (report, steady_expiry) else return :unknown
  if now.steady >= expiry or now.wall >= latest.expires_at { return :unknown }
  if latest.received_at > now.wall + max_step_back { return :unknown }
  match latest.state {
    :up => :up
    :down => :down
  }
}

// A report that was delayed on its way mustn't hide a newer one. But the saved one can't have been
// observed after it arrived, whatever its date, so a `down` from since then may be the newer.
pub fn may_replace(saved: Report, state: Observation, date: Moment, now: Moment) -> Bool {
  if state is :down {
    return not looks_older(date, saved, now) or date >= saved.received_at
  }

  // A small step back of the clock mustn't let a late `up` hide a `down` that's still believed.
  not looks_older(date, saved, if saved.state is :down { now + max_step_back } else { now })
}

// Nothing looks older than a report that was both observed and received in the future, or that
// would block the others until the clock caught up.
fn looks_older(date: Moment, saved: Report, now: Moment) -> Bool {
  date < saved.observed_at and min(saved.observed_at, saved.received_at) <= now
}
