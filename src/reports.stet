// What a monitor has said about a machine, and for how long it's believed.
import json { Json }

pub type Observation = up | down
pub Observation is Json

// What's known of a machine now.
pub type Status = up | down | unknown
pub Status is Json

pub data Report { state: Observation, observed_at: Moment, expires_at: Moment }
pub Report is Json

// A report from the future isn't believed either. There can be one after the clock has been set
// back, and it would otherwise outlast its time to live.
pub fn status_at(report: Report?, now: Moment) -> Status {
  claim (result is :unknown) == not (report is some(it) and it.observed_at <= now < it.expires_at)
  claim if result is :up { report?.state == :up }
  claim if result is :down { report?.state == :down }

  latest = report else return :unknown
  if now < latest.observed_at or now >= latest.expires_at { return :unknown }
  match latest.state {
    :up => :up
    :down => :down
  }
}

// A report that was delayed on its way mustn't hide a newer one. One from the future gives way to
// any other, or it would block every report until the clock caught up.
pub fn may_replace(saved: Report, new: Report, now: Moment) -> Bool {
  claim if new.observed_at >= saved.observed_at { result }
  claim if new.observed_at < saved.observed_at <= now { not result }

  new.observed_at >= saved.observed_at or saved.observed_at > now
}
