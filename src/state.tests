// These tests break each rule in `State.rules` on purpose. The routes never do, so nothing else
// would notice if a rule were weakened or removed.

// Returns the name of the rule that this edit by Ann breaks, or "" if it breaks none.
fn broken_rule(make_edit: fn(edit State)) -> Text {
  var before = State {}
  before.add_disk("a", "left", 100)
  var after = copy before, tx = saved_state.fake_tx("ann", Moment.epoch())
  make_edit(edit after)
  saved_state.run_rules(before, after, edit tx)
  tx.broken_rule?.text() else ""
}

test "only an operator can change the disks" {
  rule = "only an operator can change the disks"
  expect broken_rule(_ => {}) == ""
  expect broken_rule(state => state.add_disk("b", "right", 100)) == rule
  expect broken_rule(state => state.disks.remove("a")) == rule
}
