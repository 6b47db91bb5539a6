// The routes that show health. Nothing that they show is stored or cached, so none of it can
// outlast the reports that it came from.
import error
import server/http { Request }
import server/verbs { Verbs }
import ./access { Viewer }
import ./estate
import ./names { Name }
import ./reports
import ./situation { Situation }
import ./state { database, State }
import ./views

pub fn add_routes(edit router: http.Router<Text>) {
  // The largest circuit, with a copy for maintenance, takes more than the default 256 MiB.
  router.with(http.Options { cpu: 10s, memory: 768 << 20 }, group => {
    group.read("GET /services", list_services)
    group.read("GET /components/:name", show_component)
    group.read("GET /components/:name/maintenance", show_maintenance)
    group.read("GET /machines/:name", show_machine)
    group.read("GET /single-points", list_single_points)
  })
}

fn list_services(_: Viewer, request: Request) -> views.Overview {
  look(request, :everything, (now, _) => views.overview(now))
}

// This tries the failure of each of the component's machines. On the whole model, it would follow
// each of them into every other service too.
fn show_component(_: Viewer, request: Request, name: Name) -> views.ComponentView {
  look(request, :beneath(name), (now, _) => views.component(now, name))
}

fn show_maintenance(_: Viewer, request: Request, name: Name) -> views.Maintenance {
  look(request, :everything, (now, _) => views.maintenance(now, name))
}

fn show_machine(_: Viewer, request: Request, name: Name) -> views.MachineView {
  look(request, :everything, (now, saved) => views.machine(now, name, saved.reports.get(name)))
}

type PageSize = Int where 1 <= it <= 200

// `without` asks what the single points would be while that component is down for maintenance.
data Wanted is http.Query { after: Text = "", limit: PageSize = 100, without: Name? = none }

fn list_single_points(_: Viewer, request: Request, wanted: Wanted) -> views.SinglePoints {
  look(request, :everything, (now, _) => {
    name = wanted.without else return views.single_points(now, wanted.after, wanted.limit)
    views.single_points(views.without(now, name), wanted.after, wanted.limit)
  })
}

type Scope = everything | beneath(Name)

fn look<R: Copy + Owned>(
  request: Request,
  scope: Scope,
  view: pure fn(Situation, State) -> R fails error.Error,
) -> R {
  // In the other order, a report that's saved in between would seem to be from the future.
  saved = database.state()
  time = Clock.now()
  request.compute(() => {
    definitions = match scope {
      :everything => saved.model()
      :beneath(name) => saved.model().beneath(name)
    }

    whole = estate.compile(definitions) catch _ { panic("only a model that compiles is saved") }
    now = situation.observe(whole, name => reports.status_at(saved.reports.get(name), time))
    view(now, saved.value)
  })
}
