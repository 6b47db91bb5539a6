// The routes that read and edit the model.
import server/http { Request, Response }
import server/verbs { Verbs }
import ./access { Architect, Viewer }
import ./clocks { Time }
import ./model { Model, Problem }
import ./queries { asks_only, check_query }
import ./refusals { refuse_edit }
import ./state { database, ModelEdit }

pub fn add_routes(edit router: http.Router<Text>) {
  // The heaviest model takes more than the default 256 MiB, to check or to show.
  router.with(http.Options { max_body: 32 << 20, cpu: 10s, memory: 768 << 20 }, group => {
    group.read("GET /model", show_model)
    group.write("PATCH /model", edit_model)
  })
}

fn show_model(_: Viewer, request: Request) -> Model {
  claim if succeeds { asks_only(request, []) }

  check_query(request, [])
  database.read(request, state => state.model())
}

// The edit is checked in the change that saves it, so two that are each valid can't add up to one
// that isn't. A response of 422 saves nothing.
fn edit_model(architect: Architect, request: Request, body: http.Later<ModelEdit>) -> Response {
  claim if succeeds { asks_only(request, []) }

  check_query(request, [])

  // allow(mass-assignment): every field of a definition is the architect's to set.
  changes = body.read()
  database.write(request, architect.caller, (state, tx) => {
    state.edit_model(changes, Time.of_change(tx).wall) catch Problem(problem) {
      return refuse_edit(problem)
    }

    http.empty(204)
  })
}
