// The route that monitors post their reports to.
import error
import format
import json { Json }
import server/http { Request, Response }
import server/verbs { Verbs }
import ./access { Monitor }
import ./clocks { Time }
import ./operators { check_query }
import ./reports { Observation, Report }
import ./state { database, State }

pub fn add_routes(edit router: http.Router<Text>) {
  router.with(http.Options { max_body: 4 << 20, cpu: 1s }, group => {
    group.write("POST /reports", post_reports)
  })
}

// How far a monitor's clock may be ahead of the server's.
const max_clock_skew = 60s

type Seconds = Int where 1 <= it <= 604_800

// `machine` is any text, since a bad name is just one that no machine has.
data NewReport is Json {
  machine: Text,
  state: Observation,
  ttl_seconds: Seconds,
  observed_at: Moment?,
}

const report_fields = format.names_of<NewReport, json.Format>()

type Reason = invalid | no_such_machine | superseded | from_the_future

// `machine` is null if the entry gave none as a string. Only an invalid one has a `message`.
data Ignored { machine: Text?, reason: Reason, message: Text?? = none }
Ignored is Json { writes_null = true }

data Receipt is Json { accepted: Int, ignored: List<Ignored> }

type Entry = valid(NewReport) | invalid(Ignored)

// The library would refuse a whole body for one entry's fault, even if it's only a repeated name.
fn read_batch(body: [u8]) -> List<Entry> {
  options = json.Options { allow_duplicates: true, keep_deeper_raw: true, from_request: true }
  batch = json.parse_with(body, options)
  fields = batch.root().entries().list()
  if fields.first_where(it => it.name != "reports") is some(other) {
    fail error.with_field(
      error.bad_request("isn't a known field", code: "unknown_name"),
      other.name,
    )
  }

  if fields.size > 1 { fail batch.at("reports").error("appears twice") }
  batch.at("reports").list(max_items: 10_000, entry => read_entry(entry))
}

fn read_entry(entry: json.Node) -> Entry {
  {
    // Only with this option is 300.0 a whole number, as it is in any other request.
    new = entry.decode_strict<NewReport>(ignores_unknown_names: true)
    entry.deny_unknown_names(report_fields)
    Entry.valid(new)
  } catch fault {
    machine = copy entry.at("machine").as_text()
    message = http.json_failure(fault).public_message()
    :invalid(Ignored { machine, reason: :invalid, message: some(message) })
  }
}

fn post_reports(monitor: Monitor, request: Request, body: http.Body) -> Response {
  claim if succeeds { operators.asks_only(request, []) }

  check_query(request, [])
  entries = read_batch(body.bytes)
  database.write(request, monitor.caller, (state, tx) => {
    // A report is timed by the clock as it is during this change, whatever that read earlier.
    claim before record(_, _, arrival) {
      last Clock.now returned reading
        and arrival.wall <= reading
        and min((old tx).now, reading) - arrival.wall < 1ms
    }

    // Without rounding, a `down` that's dated in the same millisecond would look late.
    now = Time.of_change(tx).in_whole_milliseconds()
    var ignored = List<Ignored>()
    for entry in entries {
      match entry {
        :invalid(it) => ignored.push(it)
        :valid(new) => if record(edit state, new, now) is some(reason) {
          ignored.push(Ignored { machine: new.machine, reason })
        }
      }
    }

    http.json_of(200, Receipt { accepted: entries.size - ignored.size, ignored })
  })
}

// A report is taken if it's about a machine, isn't dated too far ahead, and doesn't say that it was
// observed before the saved one, unless the clock has since been set back to before that. A `down`
// is only late if it's also dated before the saved one arrived. For an `up` to replace a later
// `down`, the clock has to be over a minute before that.
spec fn is_acceptable(state: State, new: NewReport, now: Moment) -> Bool {
  time = new.observed_at else return state.is_machine(new.machine)
  saved = state.reports.row(new.machine)
  limit = if new.state is :up and saved?.state == :down { now + 60s } else { now }
  is_late = saved is some(it)
    and time < it.observed_at
    and (it.observed_at <= limit or it.received_at <= limit)
    and (new.state is :up or time < it.received_at)
  state.is_machine(new.machine) and time <= now + 60s and not is_late
}

// It lasts for its time to live, from its own date or its arrival, whichever is earlier. The
// machine keeps its time of observation if that's later, unless the clock has been set back to
// before it.
spec fn is_saved_as(new: NewReport, now: Moment, before: Report?, saved: Report) -> Bool {
  date = new.observed_at else now
  newest = match before {
    some(it) if it.observed_at <= now or it.received_at <= now => max(it.observed_at, date)
    else => date
  }

  saved.state == new.state
    and saved.received_at == now
    and saved.observed_at == newest
    and saved.expires_at == min(date, now) + Duration.from_seconds(new.ttl_seconds)
}

// Saves the report, or returns why it didn't.
fn record(edit state: State, new: NewReport, now: Time) -> Reason? {
  claim state.reports.differs_only_at(old state.reports, new.machine)
  claim state.deadlines.differs_only_at(old state.deadlines, new.machine)
  claim (result is none) == is_acceptable(old state, new, now.wall)
  claim if result is not none { identical(state, old state) }
  claim if result is none {
    state.reports.row(new.machine) is some(saved)
      and is_saved_as(new, now.wall, (old state).reports.row(new.machine), saved)
      and state.deadlines.row(new.machine) == now.steady + (saved.expires_at - now.wall)
  }

  // Whatever the wall clock says, then or later, it doesn't outlast its time to live.
  claim if result is none {
    state.deadlines.row(new.machine) is some(deadline)
      and deadline <= now.steady + Duration.from_seconds(new.ttl_seconds)
  }

  // Whatever date the saved report has, it can't hide a failure that was seen after it arrived.
  spec before = (old state).reports.row(new.machine)
  claim if new.state is :down and new.observed_at is some(date) and before is some(saved) {
    if date >= saved.received_at { result != :superseded }
  }

  // Wherever the clock has been set, a failure that's shown isn't hidden by an older `up`.
  claim if new.state is :up and new.observed_at is some(date) and before is some(saved) {
    shown = reports.status_at(before, (old state).deadlines.row(new.machine), now)
    if shown is :down and date < saved.observed_at { result is not none }
  }

  // Unless the clock is set back, no report makes room for an `up` that would have been ignored.
  claim every up: NewReport, later: Moment {
    if up.state is :up and before is some(saved) and saved.received_at <= now.wall <= later {
      if is_acceptable(state, up, later) { is_acceptable(old state, up, later) }
    }
  }

  if not state.is_machine(new.machine) { return :no_such_machine }
  saved = state.reports.get(new.machine)
  if new.observed_at is some(date) {
    if date > now.wall + max_clock_skew { return :from_the_future }
    if saved is some(it) and not reports.may_replace(it, new.state, date, now.wall) {
      return :superseded
    }
  }

  time_to_live = Duration.from_seconds(new.ttl_seconds)
  report = reports.receive(saved, new.state, new.observed_at else now.wall, time_to_live, now.wall)
  state.reports.put(new.machine, report)
  state.deadlines.put(new.machine, reports.deadline(report, now))
  none
}
