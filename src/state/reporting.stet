// The changes that save reports, and say when each expires.
part of state

// How far a monitor's clock may be ahead of the server's.
const max_clock_skew = 60s

// A report is taken if it's about a machine, isn't dated too far ahead, and doesn't say that it was
// observed before the saved one, unless the clock has since been set back to before that. A `down`
// is only late if it's also dated before the saved one arrived. For an `up` to replace a later
// `down`, the clock has to be over a minute before that.
spec fn State.is_acceptable(self, new: NewReport, now: Moment) -> Bool {
  date = new.observed_at else return @is_machine(new.machine)
  saved = @reports.row(new.machine)
  limit = if new.state is :up and saved?.state == :down { now + 60s } else { now }
  is_late = saved is some(it)
    and date < it.observed_at
    and (it.observed_at <= limit or it.received_at <= limit)
    and (new.state is :up or date < it.received_at)
  @is_machine(new.machine) and date <= now + 60s and not is_late
}

// It lasts for its time to live, from its own date or its arrival, whichever is earlier. The
// machine keeps its time of observation if that's later, unless the clock has been set back to
// before it.
spec fn is_saved_as(new: NewReport, now: Moment, before: Report?, saved: Report) -> Bool {
  date = new.observed_at else now
  newest = match before {
    some(it) if it.observed_at <= now or it.received_at <= now => max(it.observed_at, date)
    else => date
  }

  saved.state == new.state
    and saved.received_at == now
    and saved.observed_at == newest
    and saved.expires_at == min(date, now) + Duration.from_seconds(new.ttl_seconds)
}

// Saves the report, or returns why it didn't.
pub fn State.record(edit self, new: NewReport, time: Time) -> Reason? {
  claim @reports.differs_only_at(old @reports, new.machine)
  claim @deadlines.differs_only_at(old @deadlines, new.machine)
  claim (result is none) == (old self).is_acceptable(new, time.wall)
  claim if result is not none { identical(self, old self) }
  claim if result is none {
    @reports.row(new.machine) is some(saved)
      and is_saved_as(new, time.wall, (old @reports).row(new.machine), saved)
      and @deadlines.row(new.machine) == time.steady + (saved.expires_at - time.wall)
  }

  // Whatever the wall clock says, then or later, it doesn't outlast its time to live.
  claim if result is none {
    @deadlines.row(new.machine) is some(deadline)
      and deadline <= time.steady + Duration.from_seconds(new.ttl_seconds)
  }

  // Whatever date the saved report has, it can't hide a failure that was seen after it arrived.
  spec before = (old @reports).row(new.machine)
  claim if new.state is :down and new.observed_at is some(date) and before is some(saved) {
    if date >= saved.received_at { result != :superseded }
  }

  // Wherever the clock has been set, a failure that's shown isn't hidden by an older `up`.
  claim if new.state is :up and new.observed_at is some(date) and before is some(saved) {
    shown = reports.status_at(before, (old @deadlines).row(new.machine), time)
    if shown is :down and date < saved.observed_at { result is not none }
  }

  // Unless the clock is set back, no report makes room for an `up` that would have been ignored.
  claim every up: NewReport, later: Moment {
    if up.state is :up and before is some(saved) and saved.received_at <= time.wall <= later {
      if @is_acceptable(up, later) { (old self).is_acceptable(up, later) }
    }
  }

  if not @is_machine(new.machine) { return :no_such_machine }
  saved = @reports.get(new.machine)
  if new.observed_at is some(date) {
    if date > time.wall + max_clock_skew { return :from_the_future }
    if saved is some(it) and not reports.may_replace(it, new.state, date, time.wall) {
      return :superseded
    }
  }

  time_to_live = Duration.from_seconds(new.ttl_seconds)
  report =
    reports.receive(saved, new.state, new.observed_at else time.wall, time_to_live, time.wall)
  @reports.put(new.machine, report)
  @deadlines.put(new.machine, reports.deadline(report, time))
  none
}

// At the start, only the wall clock can say how long each saved report has left. If it's been set
// back to before one arrived, nothing can, so that gets no deadline and is never believed.
pub fn State.resume_reports(edit self, time: Time) {
  claim every name: Text {
    @deadlines.row(name) == (old @deadlines).row(name)
      or (@reports.row(name) is some(report)
        and report.received_at <= time.wall
        and @deadlines.row(name) == time.steady + (report.expires_at - time.wall))
  }

  for (name, report) in @reports.all().to_list() {
    if report.received_at <= time.wall { @deadlines.put(name, reports.deadline(report, time)) }
  }
}
