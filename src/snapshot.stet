// The one way for a route to get a Situation: from the saved model and reports, as of one time.
import error
import server/http { Request }
import server/saved_state
import ./clocks { Time }
import ./estate
import ./model { Model }
import ./names { Name }
import ./queries { check_query }
import ./reports { Status }
import ./situation { Situation }
import ./state { database, State }

pub type Scope = everything | beneath(Name)

// `parameters` names those of the query that the route reads. Any other gets 400.
pub fn look<R: Copy + Owned>(
  request: Request,
  scope: Scope,
  parameters: [Str] = [],
  view: pure fn(Situation, State, Moment) -> R fails error.Error,
) -> R {
  // Every report is judged by the clocks' readings during this request.
  claim before situation_at(state, _, time) {
    last Time.current returned time
      and last saved_state.Database<State>.state returned saved
      and identical(saved.value, state)
  }

  check_query(request, parameters)
  saved = database.state()
  time = Time.current()
  request.compute(() => view(situation_at(saved.value, scope, time), saved.value, time.wall))
}

pub fn situation_at(saved: State, scope: Scope, time: Time) -> Situation {
  claim is_as_of(result, saved, scope, time)

  definitions = match scope {
    :everything => saved.model()
    :beneath(name) => saved.model().beneath(name)
  }

  whole = estate.compile(definitions) catch _ { panic("only a model that compiles is saved") }
  situation.observe(whole, name => {
    reports.status_at(saved.reports.get(name), saved.deadlines.get(name), time)
  })
}

// Whether `situation` has the saved model, nothing in maintenance, and the reports that are good at
// `time`.
spec fn is_as_of(situation: Situation, saved: State, scope: Scope, time: Time) -> Bool {
  opaque
  has_saved_model(situation, saved, scope) and every name, part in situation.estate.parts {
    situation.has_status(
      name,
      if part.kind is :machine { believed(saved, name, time) } else { :up },
    )
  }
}

spec fn has_saved_model(situation: Situation, saved: State, scope: Scope) -> Bool {
  used = Model {
    types: situation.estate.model.types,
    components: situation.estate.model.components,
  }

  :beneath(_) = scope else return saved.has_model(used)
  any whole: Model { saved.has_model(whole) and used.is_part_of(whole) }
}

spec fn believed(saved: State, machine: Name, time: Time) -> Status {
  report = saved.reports.row(machine) else return :unknown
  deadline = saved.deadlines.row(machine) else return :unknown
  is_good = time.steady < deadline
    and time.wall < report.expires_at
    and report.received_at <= time.wall + 60s
  if not is_good { :unknown } else if report.state is :up { :up } else { :down }
}
