// These tests break each rule in `State.rules` on purpose. The routes never do, so nothing else
// would notice if a rule were weakened or removed.

fn is_allowed(role: Role, make_edit: fn(edit State)) -> Bool {
  before = State {}
  var after = copy before, tx = saved_state.fake_tx("someone", Moment.epoch(), role.number)
  make_edit(edit after)
  saved_state.run_rules(before, after, edit tx)
  tx.broken_rule is none
}

const report = Report { state: :up, observed_at: Moment.epoch(), expires_at: Moment.epoch() }

test "only a monitor reports" {
  role = each(Role.all)
  expect is_allowed(role, state => state.reports.put("db-1", report)) == (role is :monitor)
}
