// What a monitor has said about a machine, and for how long it's believed.
import json { Json }

pub type Observation = up | down
pub Observation is Json

// What's known of a machine now.
pub type Status = up | down | unknown
pub Status is Json

// `observed_at` is by the monitor's clock, if it gave a time. The others are by ours.
pub data Report { state: Observation, observed_at: Moment, received_at: Moment, expires_at: Moment }
pub Report is Json

pub fn receive(
  state: Observation,
  observed_at: Moment,
  time_to_live: Duration,
  now: Moment,
) -> Report {
  // Neither a delay nor a clock that's ahead makes a report last longer.
  claim result.expires_at <= now + time_to_live
  claim result.expires_at <= result.observed_at + time_to_live

  Report { state, observed_at, received_at: now, expires_at: min(observed_at, now) + time_to_live }
}

// The time by both of the server's clocks. The wall clock can be set back, and the steady one stops
// while the machine sleeps, so a report expires as soon as either says so.
pub data Time { wall: Moment, steady: MonotonicTime }

pub fn Time.now() -> Time {
  claim last Clock.now returned result.wall, last Clock.monotonic returned result.steady

  Time { wall: Clock.now(), steady: Clock.monotonic() }
}

// When a report expires by the steady clock.
pub fn deadline(report: Report, now: Time) -> MonotonicTime {
  now.steady + (report.expires_at - now.wall)
}

// The store's time stands still while the wall clock is set back by up to this much, so even a new
// report can have arrived that far ahead of it.
const max_store_lead = 60s

// If the wall clock is further behind than that, newer reports may be being ignored as from the
// future, so this one isn't believed.
pub fn status_at(report: Report?, steady_expiry: MonotonicTime?, now: Time) -> Status {
  (some(latest), some(expiry)) = (report, steady_expiry) else return :unknown
  if now.steady >= expiry or now.wall >= latest.expires_at { return :unknown }
  if latest.received_at > now.wall + max_store_lead { return :unknown }
  match latest.state {
    :up => :up
    :down => :down
  }
}

// A report that was delayed on its way mustn't hide a newer one. One that was both observed and
// received in the future gives way to any other, or it would block them until the clock caught up.
pub fn may_replace(saved: Report, observed_at: Moment, now: Moment) -> Bool {
  observed_at >= saved.observed_at or min(saved.observed_at, saved.received_at) > now
}

// The time of a report that doesn't say when it was observed. It's the newest when it arrives, even
// if the saved one is from a monitor whose clock is ahead.
pub fn presumed_time(saved: Report?, now: Moment) -> Moment {
  if saved is some(it) and not may_replace(it, now, now) { it.observed_at } else { now }
}
