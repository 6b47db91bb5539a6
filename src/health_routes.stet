// The routes that show health. Nothing that they show is stored or cached, so none of it can
// outlast the reports that it came from.
import format
import server/http { Request }
import server/verbs { Verbs }
import ./access { Viewer }
import ./names { Name }
import ./queries { asks_only }
import ./snapshot { look, situation_at }
import ./state { State }
import ./views

pub fn add_routes(edit router: http.Router<Text>) {
  // The largest circuit, with a copy for maintenance, takes more than the default 256 MiB.
  router.with(http.Options { cpu: 10s, memory: 768 << 20 }, group => {
    group.read("GET /services", list_services)
    group.read("GET /components/:name", show_component)
    group.read("GET /components/:name/maintenance", show_maintenance)
    group.read("GET /machines/:name", show_machine)
    group.read("GET /single-points", list_single_points)
  })
}

fn list_services(_: Viewer, request: Request) -> views.Overview {
  claim if succeeds { asks_only(request, []) }
  claim if succeeds {
    any situation_at(_, scope, _) returned situation {
      scope is :everything and result.is_true_of(situation)
    }
  }

  look(request, :everything, (situation, saved, now) => {
    views.overview(situation, saved.open_windows(now))
  })
}

// This tries the failure of each of the component's machines. On the whole model, it would follow
// each of them into every other service too.
fn show_component(_: Viewer, request: Request, name: Name) -> views.ComponentView {
  claim if succeeds { asks_only(request, []) }
  claim if succeeds {
    any situation_at(_, scope, _) returned situation {
      scope == :beneath(name) and result.name == name and result.is_true_of(situation)
    }
  }

  look(request, :beneath(name), (situation, saved, now) => {
    views.component(situation, saved.open_windows(now), name)
  })
}

fn show_maintenance(_: Viewer, request: Request, name: Name) -> views.Maintenance {
  claim if succeeds { asks_only(request, []) }
  claim if succeeds {
    any situation_at(saved, scope, time) returned situation {
      scope is :everything
        and result.component == name
        and any State.open_windows returned open {
          saved.has_open(time.wall, open) and result.is_true_of(situation, open)
        }
    }
  }

  look(request, :everything, (situation, saved, now) => {
    views.maintenance(situation, saved.open_windows(now), name)
  })
}

fn show_machine(_: Viewer, request: Request, name: Name) -> views.MachineView {
  claim if succeeds { asks_only(request, []) }
  claim if succeeds {
    any situation_at(saved, scope, time) returned situation {
      scope is :everything
        and result.name == name
        and any State.open_windows returned open {
          saved.has_open(time.wall, open) and result.is_true_of(situation, open)
        }
    }
  }

  look(request, :everything, (situation, saved, now) => {
    views.machine(situation, saved.open_windows(now), name, saved.reports.get(name))
  })
}

type PageSize = Int where 1 <= it <= 200

// If this took any text, a mistyped `&` would make the rest of the query part of it.
type Cursor = Text where it.is_empty() or names.is_name(it), "must be empty or a valid name"

// `without` asks what the single points would be while that component is down for maintenance.
data Wanted { after: Cursor = "", limit: PageSize = 100, without: Name? = none }
Wanted is http.Query { null_is_none = false }  // An empty `without` mustn't be read as left out.

const wanted_parameters = format.names_of<Wanted, http.InQuery>()

fn list_single_points(_: Viewer, request: Request, wanted: Wanted) -> views.SinglePoints {
  claim if succeeds { asks_only(request, ["after", "limit", "without"]) }
  claim if succeeds {
    any situation_at(_, scope, _) returned situation {
      scope is :everything and match wanted.without {
        none => result.is_true_of(situation, wanted.after)
        some(name) => any views.without(_, _) returned during {
          identical(during.estate, situation.estate)
            and during.statuses == situation.statuses_without(name)
            and result.is_true_of(during, wanted.after)
        }
      }
    }
  }

  look(request, :everything, parameters: wanted_parameters, (situation, _, _) => {
    name = wanted.without else return views.single_points(situation, wanted.after, wanted.limit)
    views.single_points(views.without(situation, name), wanted.after, wanted.limit)
  })
}
