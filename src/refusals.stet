// The replies that say why an edit of the model, a booking or a new end wasn't saved.
import json { Json }
import server/http { Response }
import ./model { Problem }
import ./names { Name }
import ./state { Refusal }

// This has the form of the library's own errors, with more fields for a conflict.
data RefusalView is Json {
  error: Text,
  message: Text,
  field: Text? = none,
  at: Moment? = none,
  services: List<Name>? = none,
  windows: List<Name>? = none,
}

pub fn refuse_edit(problem: Problem) -> Response {
  shown = RefusalView { error: "invalid_model", message: problem.message, field: problem.field }
  http.json(422, json.encode(shown))
}

pub fn refuse_window(refusal: Refusal) -> Response {
  shown = match refusal {
    :invalid(field, message) => RefusalView { error: "invalid_window", message, field }
    :name_taken => RefusalView { error: "name_taken", message: "another window has that name" }
    :too_many_windows => RefusalView {
      error: "too_many_windows",
      message: "there can be at most {state.max_windows} windows",
    }
    :conflict(it) => RefusalView {
      error: "conflict",
      message: "a service would be down, and no open window accepts that",
      at: it.at,
      services: it.services,
      windows: it.windows,
    }
  }

  http.json(if refusal is :invalid(_, _) { 422 } else { 409 }, json.encode(shown))
}
