// What a monitor has said about a machine, and for how long it's believed.
import json { Json }

pub type Observation = up | down
pub Observation is Json

// What's known of a machine now.
pub type Status = up | down | unknown
pub Status is Json

// `observed_at` is by the monitor's clock, if it gave a time. The others are by ours.
pub data Report { state: Observation, observed_at: Moment, received_at: Moment, expires_at: Moment }
pub Report is Json

pub fn receive(
  state: Observation,
  observed_at: Moment,
  time_to_live: Duration,
  now: Moment,
) -> Report {
  // Neither a delay nor a clock that's ahead makes a report last longer.
  claim result.expires_at <= now + time_to_live
  claim result.expires_at <= result.observed_at + time_to_live

  Report { state, observed_at, received_at: now, expires_at: min(observed_at, now) + time_to_live }
}

// A report from the future isn't believed either. There can be one after the clock has been set
// back, and it would otherwise outlast its time to live.
pub fn status_at(report: Report?, now: Moment) -> Status {
  claim (result is :unknown) == not (report is some(it) and it.received_at <= now < it.expires_at)
  claim if result is :up { report?.state == :up }
  claim if result is :down { report?.state == :down }

  latest = report else return :unknown
  if now < latest.received_at or now >= latest.expires_at { return :unknown }
  match latest.state {
    :up => :up
    :down => :down
  }
}

// A report that was delayed on its way mustn't hide a newer one. One that was both observed and
// received in the future gives way to any other, or it would block them until the clock caught up.
pub fn may_replace(saved: Report, observed_at: Moment, now: Moment) -> Bool {
  observed_at >= saved.observed_at or min(saved.observed_at, saved.received_at) > now
}

// The time of a report that doesn't say when it was observed. It's the newest when it arrives, even
// if the saved one is from a monitor whose clock is ahead.
pub fn presumed_time(saved: Report?, now: Moment) -> Moment {
  if saved is some(it) and not may_replace(it, now, now) { it.observed_at } else { now }
}
