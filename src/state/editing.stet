// The change that edits the model.
part of state

// Each entry replaces the whole definition of that name, or removes it if it's none.
pub data ModelEdit is Json {
  types: Map<Name, ComponentType?> = Map(),
  components: Map<Name, Component?> = Map(),
}

// Fails with a model.Problem if the result isn't a model that can be evaluated, or lacks what a
// window names. The State is then half edited, so the change has to be given up.
pub fn State.edit_model(edit self, changes: ModelEdit, now: Moment) {
  claim if succeeds {
    any estate.compile(definitions) returned whole {
      @has_model(definitions) and redundancy.counts_once(whole)
    }
  }

  for name, definition in changes.types {
    if definition is some(new) { @types.put(name, new) } else { @types.remove(name) }
  }

  for name, component in changes.components {
    if component is some(new) { @components.put(name, new) } else { @components.remove(name) }
  }

  @check_windows_fit(now)
  @remove_ended_windows(now)
  redundancy.check_counts(estate.compile(@model()))

  // A new machine mustn't inherit the report of an old one that had its name.
  for name in @reports.all().keys() {
    if @is_machine(name) { continue }
    @reports.remove(name)
    @deadlines.remove(name)
  }
}

fn State.check_windows_fit(self, now: Moment) {
  for name, window in @schedule(now) {
    if @unknown_component(window.value) is some(it) {
      fail model.component_problem(it, "the window {name} names it, so it can't be removed")
    }

    if @unknown_service(window.value) is some(it) {
      fail model.component_problem(
        it,
        "the window {name} accepts its outage, so it must be a service",
      )
    }
  }
}
