// The routes that book, change, cancel and list maintenance windows.
import error
import json { Json }
import server/http { Request, Response }
import server/verbs { Verbs }
import ./access { Operator, Viewer }
import ./clocks { Time }
import ./forecast { Forecast, Outlook }
import ./names { Name }
import ./queries { asks_only, check_query }
import ./refusals { refuse_window }
import ./situation { Situation }
import ./snapshot { look, situation_at }
import ./state { database, Refusal, State }
import ./windows { Schedule, Window }

pub fn add_routes(edit router: http.Router<Text>) {
  // A window may accept the outage of 2,000 services.
  router.with(http.Options { max_body: 1 << 20, cpu: 10s, memory: 768 << 20 }, group => {
    group.read("GET /windows", list_windows)
    group.write("POST /windows", book_window)
    group.write("PATCH /windows/:name", change_window)
  })

  router.write("DELETE /windows/:name", cancel_window)
}

data WindowView is Json {
  name: Name,
  components: List<Name>,
  starts_at: Moment,
  ends_at: Moment,
  accepts_outage: List<Name>,
  booked_by: Text,
  conflicts: List<Name>,
  at_risk: List<Name>,
}

fn show(name: Name, window: Window, take outlook: Outlook) -> WindowView {
  Window { components, starts_at, ends_at, accepts_outage, booked_by } = window
  Outlook { conflicts, at_risk } = take outlook
  WindowView { name, components, starts_at, ends_at, accepts_outage, booked_by, conflicts, at_risk }
}

spec fn WindowView.window(self) -> Window {
  Window {
    components: @components,
    starts_at: @starts_at,
    ends_at: @ends_at,
    accepts_outage: @accepts_outage,
    booked_by: @booked_by,
  }
}

spec fn WindowView.outlook(self) -> Outlook { Outlook { conflicts: @conflicts, at_risk: @at_risk } }

data Listing is Json { windows: List<WindowView> }

// Whether it has every window and nothing else, each with exactly its conflicts and risks.
spec fn Listing.is_true_of(self, situation: Situation, schedule: Schedule, now: Moment) -> Bool {
  opaque
  (every shown in @windows {
    schedule.get(shown.name)?.value == shown.window()
      and shown.outlook().is_true_of(situation, schedule, now, shown.name)
  })
    and every name, _ in schedule {
      any shown in @windows { shown.name == name }
    }
}

fn list_windows(_: Viewer, request: Request) -> Listing {
  claim if succeeds { asks_only(request, []) }
  claim if succeeds {
    any situation_at(saved, scope, time) returned situation {
      scope is :everything
        and any State.schedule returned schedule {
          saved.has_schedule(time.wall, schedule)
            and result.is_true_of(situation, schedule, time.wall)
        }
    }
  }

  look(request, :everything, (situation, saved, now) => {
    listing(situation, saved.schedule(now), now)
  })
}

fn listing(situation: Situation, schedule: Schedule, now: Moment) -> Listing {
  claim result.is_true_of(situation, schedule, now)

  ahead = Forecast(situation, schedule, now)
  var shown = schedule.map((name, window) => show(name, window.value, ahead.outlook(name)))
  shown.sort_by(it => (it.starts_at, it.name[..]))
  Listing { windows: shown }
}

type Components = List<Name> where 1 <= it.size <= 200, "must have 1 to 200 components"

// An offset can take a time outside the years that RFC 3339 has, and it's shown in UTC.
type BookedTime = Moment
  where -62_167_219_200_000_000 <= it.micros() < 253_402_300_800_000_000,
    "must be in the years 0 to 9999 in UTC"

pub data Booking is Json {
  name: Name,
  components: Components,
  starts_at: BookedTime?,
  ends_at: BookedTime,
  accepts_outage: List<Name> = [],
}

// The booking is checked in the change that saves it, so it's checked against every other one.
fn book_window(operator: Operator, request: Request, booking: Booking) -> Response {
  claim if succeeds { asks_only(request, []) }

  check_query(request, [])
  database.write(request, operator.caller, (state, tx) => {
    time = Time.of_change(tx)
    booked = answer_booking(edit state, booking, tx.user_id, time) catch Refusal(it) {
      return refuse_window(it)
    }

    http.json_of(201, booked)
  })
}

// Saves the booking, and returns the reply's window.
pub fn answer_booking(
  edit state: State,
  booking: Booking,
  operator: Str,
  time: Time,
) -> WindowView {
  claim if succeeds {
    any situation_at(saved, scope, at) returned situation {
      identical(saved, old state)
        and scope is :everything
        and at == time
        and state.has_booked(
          old state,
          result.name,
          result.window(),
          situation,
          time.wall,
          result.outlook(),
        )
    }
  }

  window = Window {
    components: each_once(booking.components),
    starts_at: booking.starts_at else time.wall,
    ends_at: booking.ends_at,
    accepts_outage: each_once(booking.accepts_outage),
    booked_by: operator,
  }

  situation = situation_at(state, :everything, time)
  show(booking.name, window, state.book(booking.name, window, situation, time.wall))
}

fn each_once(sent: [Name]) -> List<Name> { Set.of(sent).keys().sorted() }

data NewEnd is Json { ends_at: BookedTime }

fn change_window(operator: Operator, request: Request, name: Name, new: NewEnd) -> Response {
  claim if succeeds { asks_only(request, []) }

  check_query(request, [])
  database.write(request, operator.caller, (state, tx) => {
    time = Time.of_change(tx)
    changed = answer_new_end(edit state, name, new.ends_at, time) catch Refusal(it) {
      return refuse_window(it)
    }

    http.json_of(200, error.found(changed))
  })
}

// Saves the new end, and returns the reply's window, or none if there's no such window.
pub fn answer_new_end(edit state: State, name: Name, ends_at: Moment, time: Time) -> WindowView? {
  claim if succeeds and result is some(shown) {
    shown.name == name
      and shown.ends_at == ends_at
      and any situation_at(saved, scope, at) returned situation {
        identical(saved, old state)
          and scope is :everything
          and at == time
          and state.has_changed_end(
            old state,
            name,
            shown.window(),
            situation,
            time.wall,
            shown.outlook(),
          )
      }
  }

  situation = situation_at(state, :everything, time)
  (window, outlook) = try state.change_end(name, ends_at, situation, time.wall)
  show(name, window, outlook)
}

fn cancel_window(operator: Operator, request: Request, name: Name) -> Response {
  claim if succeeds { asks_only(request, []) }

  check_query(request, [])
  database.write(request, operator.caller, (state, tx) => {
    if not state.cancel(name, Time.of_change(tx).wall) { fail error.not_found() }
    http.empty(204)
  })
}
