// The route that monitors post their reports to.
import json { Json }
import server/http { Request, Response }
import server/verbs { Verbs }
import ./access { Monitor }
import ./clocks { Time }
import ./entries { read_batch }
import ./queries { asks_only, check_query }
import ./reports { Reason }
import ./state { database, State }

pub fn add_routes(edit router: http.Router<Text>) {
  router.with(http.Options { max_body: 4 << 20, cpu: 1s }, group => {
    group.write("POST /reports", post_reports)
  })
}

// `machine` is null if the entry gave none as a string. Only an invalid one has a `message`.
data Ignored { machine: Text?, reason: Reason, message: Text?? = none }
Ignored is Json { writes_null = true }

data Receipt is Json { accepted: Int, ignored: List<Ignored> }

fn post_reports(monitor: Monitor, request: Request, body: http.Body) -> Response {
  claim if succeeds { asks_only(request, []) }

  check_query(request, [])
  entries = read_batch(body.bytes)
  database.write(request, monitor.caller, (state, tx) => {
    // A report is timed by the clock as it is during this change, whatever that read earlier.
    claim before State.record(_, _, arrival) {
      last Clock.now returned reading
        and arrival.wall <= reading
        and min((old tx).now, reading) - arrival.wall < 1ms
    }

    // Without rounding, a `down` that's dated in the same millisecond would look late.
    time = Time.of_change(tx).in_whole_milliseconds()
    var ignored = List<Ignored>()
    for entry in entries {
      match entry {
        :invalid(machine, message) =>
          ignored.push(Ignored { machine, reason: :invalid, message: some(message) })
        :valid(new) => if state.record(new, time) is some(reason) {
          ignored.push(Ignored { machine: new.machine, reason })
        }
      }
    }

    http.json_of(200, Receipt { accepted: entries.size - ignored.size, ignored })
  })
}
