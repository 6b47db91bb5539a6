// The routes that show health. Nothing that they show is stored or cached, so none of it can
// outlast the reports that it came from.
import error
import format
import url
import server/http { Request }
import server/saved_state
import server/verbs { Verbs }
import ./access { Viewer }
import ./clocks { Time }
import ./estate
import ./model { Model }
import ./names { Name }
import ./reports { Status }
import ./situation { Situation }
import ./state { database, State }
import ./views

pub fn add_routes(edit router: http.Router<Text>) {
  // The largest circuit, with a copy for maintenance, takes more than the default 256 MiB.
  router.with(http.Options { cpu: 10s, memory: 768 << 20 }, group => {
    group.read("GET /services", list_services)
    group.read("GET /components/:name", show_component)
    group.read("GET /components/:name/maintenance", show_maintenance)
    group.read("GET /machines/:name", show_machine)
    group.read("GET /single-points", list_single_points)
  })
}

fn list_services(_: Viewer, request: Request) -> views.Overview {
  claim if succeeds { asks_only(request, []) }
  claim if succeeds {
    any situation_at(_, scope, _) returned situation {
      scope is :everything and result.is_true_of(situation)
    }
  }

  look(
    request,
    :everything,
    (situation, saved, now) => views.overview(situation, saved.open_windows(now)),
  )
}

// This tries the failure of each of the component's machines. On the whole model, it would follow
// each of them into every other service too.
fn show_component(_: Viewer, request: Request, name: Name) -> views.ComponentView {
  claim if succeeds { asks_only(request, []) }
  claim if succeeds {
    any situation_at(_, scope, _) returned situation {
      scope == :beneath(name) and result.name == name and result.is_true_of(situation)
    }
  }

  look(request, :beneath(name), (situation, saved, now) => {
    views.component(situation, saved.open_windows(now), name)
  })
}

fn show_maintenance(_: Viewer, request: Request, name: Name) -> views.Maintenance {
  claim if succeeds { asks_only(request, []) }
  claim if succeeds {
    any situation_at(saved, scope, time) returned situation {
      scope is :everything
        and result.component == name
        and any State.open_windows returned open {
          saved.has_open(time.wall, open) and result.is_true_of(situation, open)
        }
    }
  }

  look(request, :everything, (situation, saved, now) => {
    views.maintenance(situation, saved.open_windows(now), name)
  })
}

fn show_machine(_: Viewer, request: Request, name: Name) -> views.MachineView {
  claim if succeeds { asks_only(request, []) }
  claim if succeeds {
    any situation_at(saved, scope, time) returned situation {
      scope is :everything
        and result.name == name
        and any State.open_windows returned open {
          saved.has_open(time.wall, open) and result.is_true_of(situation, open)
        }
    }
  }

  look(request, :everything, (situation, saved, now) => {
    views.machine(situation, saved.open_windows(now), name, saved.reports.get(name))
  })
}

type PageSize = Int where 1 <= it <= 200

// If this took any text, a mistyped `&` would make the rest of the query part of it.
type Cursor = Text where it.is_empty() or names.is_name(it), "must be empty or a valid name"

// `without` asks what the single points would be while that component is down for maintenance.
data Wanted { after: Cursor = "", limit: PageSize = 100, without: Name? = none }
Wanted is http.Query { null_is_none = false }  // An empty `without` mustn't be read as left out.

const wanted_parameters = format.names_of<Wanted, http.InQuery>()

fn list_single_points(_: Viewer, request: Request, wanted: Wanted) -> views.SinglePoints {
  claim if succeeds { asks_only(request, ["after", "limit", "without"]) }
  claim if succeeds {
    any situation_at(_, scope, _) returned situation {
      scope is :everything and match wanted.without {
        none => result.is_true_of(situation, wanted.after)
        some(name) => any views.without(_, _) returned during {
          identical(during.estate, situation.estate)
            and during.statuses == situation.statuses_without(name)
            and result.is_true_of(during, wanted.after)
        }
      }
    }
  }

  look(request, :everything, parameters: wanted_parameters, (situation, _, _) => {
    name = wanted.without else return views.single_points(situation, wanted.after, wanted.limit)
    views.single_points(views.without(situation, name), wanted.after, wanted.limit)
  })
}

// Whether every parameter in the request's query has one of these names.
pub spec fn asks_only(request: Request, names: [Str]) -> Bool {
  opaque
  query = request.target().cut('?').1 else return true
  every parameter in url.parse_query(query) { names.has(parameter.name) }
}

// The library ignores a parameter that it doesn't know, and the answer to the rest of a question
// could pass for an all-clear.
pub fn check_query(request: Request, names: [Str]) {
  claim succeeds == asks_only(request, names)

  query = request.target().cut('?').1 else return
  for parameter in url.parse_query(query) {
    if not names.has(parameter.name) {
      fail error.with_field(error.bad_request("it isn't a parameter of this route"), parameter.name)
    }
  }
}

pub type Scope = everything | beneath(Name)

// `parameters` names those of the query that the route reads. Any other gets 400.
pub fn look<R: Copy + Owned>(
  request: Request,
  scope: Scope,
  parameters: [Str] = [],
  view: pure fn(Situation, State, Moment) -> R fails error.Error,
) -> R {
  // Every report is judged by the clocks' readings during this request.
  claim before situation_at(state, _, time) {
    last Time.current returned time
      and last saved_state.Database<State>.state returned saved
      and identical(saved.value, state)
  }

  check_query(request, parameters)
  saved = database.state()
  time = Time.current()
  request.compute(() => view(situation_at(saved.value, scope, time), saved.value, time.wall))
}

pub fn situation_at(saved: State, scope: Scope, time: Time) -> Situation {
  claim is_as_of(result, saved, scope, time)

  definitions = match scope {
    :everything => saved.model()
    :beneath(name) => saved.model().beneath(name)
  }

  whole = estate.compile(definitions) catch _ { panic("only a model that compiles is saved") }
  situation.observe(whole, name => {
    reports.status_at(saved.reports.get(name), saved.deadlines.get(name), time)
  })
}

// Whether `situation` has the saved model, nothing in maintenance, and the reports that are good at
// `time`.
spec fn is_as_of(situation: Situation, saved: State, scope: Scope, time: Time) -> Bool {
  opaque
  has_saved_model(situation, saved, scope) and every name, part in situation.estate.parts {
    situation.has_status(
      name,
      if part.kind is :machine { believed(saved, name, time) } else { :up },
    )
  }
}

spec fn has_saved_model(situation: Situation, saved: State, scope: Scope) -> Bool {
  used = Model {
    types: situation.estate.model.types,
    components: situation.estate.model.components,
  }

  :beneath(_) = scope else return saved.has_model(used)
  any whole: Model { saved.has_model(whole) and used.is_part_of(whole) }
}

spec fn believed(saved: State, machine: Name, time: Time) -> Status {
  report = saved.reports.row(machine) else return :unknown
  deadline = saved.deadlines.row(machine) else return :unknown
  is_good = time.steady < deadline
    and time.wall < report.expires_at
    and report.received_at <= time.wall + 60s
  if not is_good { :unknown } else if report.state is :up { :up } else { :down }
}
