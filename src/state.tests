// The first tests break each rule in `State.rules` on purpose. The routes never do, so nothing else
// would notice if a rule were weakened or removed.
import ./plain_windows { minute }

const report = reports.receive(none, :up, Moment.epoch(), 60s, Moment.epoch())

fn one_machine() -> State {
  var state = State {}
  state.types.put("host", ComponentType { kind: :machine })
  state.components.put("db-1", Component { type_name: "host" })
  state.reports.put("db-1", report)
  state.deadlines.put("db-1", MonotonicTime.distant_past())
  state
}

fn is_allowed(role: Role, make_edit: fn(edit State), before: State = one_machine()) -> Bool {
  var after = copy before, tx = saved_state.fake_tx("someone", Moment.epoch(), role.number)
  make_edit(edit after)
  saved_state.run_rules(before, after, edit tx)
  tx.broken_rule is none
}

test "only an architect changes the model" {
  role = each(Role.all)
  expect is_allowed(role, state => state.types.put("disk", ComponentType { kind: :machine }))
    == (role is :architect)
  expect is_allowed(role, state => state.components.remove("db-1")) == (role is :architect)
}

test "only a monitor changes a machine's report" {
  role = each(Role.all)
  expect is_allowed(role, state => state.reports.put("db-1", Report { ..report, state: :down }))
    == (role is :monitor)
  expect not is_allowed(role, state => state.reports.remove("db-1"))
}

test "only a monitor moves a report's deadline" {
  role = each(Role.all)
  expect is_allowed(role, state => state.deadlines.put("db-1", MonotonicTime.distant_future()))
    == (role is :monitor)
}

test "only an operator books or cancels a window, but anyone may remove one that has ended" {
  (role, left) = (each(Role.all), each(0s, 1s))
  window = Frozen.of(Window {
    components: ["db-1"],
    starts_at: Moment.epoch() - 1h,
    ends_at: Moment.epoch() + left,
    accepts_outage: [],
    booked_by: "someone",
  })

  var before = one_machine()
  before.windows.put("patch", window)
  expect is_allowed(role, state => state.windows.put("patch", window)) == (role is :operator)
  expect is_allowed(role, state => state.windows.remove("patch"), before)
    == (role is :operator or left == 0s)
}

test "only an operator changes a window's end" {
  (role, ends_at) = (each(Role.all), minute(each(1, 3)))
  window = Window {
    components: ["db-1"],
    starts_at: minute(0),
    ends_at: minute(2),
    accepts_outage: [],
    booked_by: "someone",
  }

  var before = one_machine()
  before.windows.put("patch", Frozen.of(window))
  changed = Frozen.of(Window { ..window, ends_at })
  expect is_allowed(role, state => state.windows.put("patch", changed), before)
    == (role is :operator)
}

test "only a machine is reported on" {
  expect not is_allowed(:monitor, state => state.reports.put("db-2", report))
}

fn may_save(new: Report) -> Bool {
  is_allowed(:monitor, state => state.reports.put("db-1", new))
}

test "a report expires within a week of its arrival" {
  expect may_save(Report { ..report, expires_at: Moment.epoch() + 168h })
  expect not may_save(Report { ..report, expires_at: Moment.epoch() + 168h + 1s })
  expect not may_save(Report { ..report, received_at: Moment.epoch() + 1s })

  // The store's time is ahead of the clock just after that's set back.
  earlier = Report { ..report, received_at: Moment.epoch() - 1s }
  expect may_save(earlier) and not may_save(Report { ..earlier, expires_at: Moment.epoch() + 168h })
}

test "a machine's time of observation never goes back" {
  expect may_save(Report { ..report, observed_at: Moment.epoch() + 1s })
  expect not may_save(Report { ..report, observed_at: Moment.epoch() - 1s })
}

test "a saved time is only given up if the clock is back before the report and its arrival" {
  (observed, received) = (each(-5s, 0s, 5s), each(-5s, 0s, 5s))
  var before = one_machine()
  before.reports.put("db-1", Report {
    ..report,
    observed_at: Moment.epoch() + observed,
    received_at: Moment.epoch() + received,
  })

  older = Report { ..report, observed_at: Moment.epoch() + observed - 1s }
  expect is_allowed(:monitor, state => state.reports.put("db-1", older), before)
    == (observed > 0s and received > 0s)
}

test "a report is removed when its machine is, or stops being a machine" {
  var state = one_machine()
  state.edit_model(
    json.decode<ModelEdit>(
      each(
        `{"components": {"db-1": null}}`,
        `{"types": {"host": {"kind": "group", "relations": {"a": "host"}, "health": "any of a"}}}`,
      )
    ),
    Moment.epoch(),
  )
  expect state.reports.size() == 0 and state.deadlines.size() == 0
}
