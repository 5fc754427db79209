// Most of these tests break a rule in `State.rules` on purpose. The routes never do, so nothing
// else would notice if a rule were weakened or removed.

// Three disks of 100 bytes, and an incoming copy of 10.
fn sample() -> State {
  var state = State {}
  for name in ["a1", "b1", "b2"] { state.add_disk(name, name[..1], 100) }
  expect state.reserve("new", "a1", 10)
  state
}

// Returns the name of the rule that this edit by Ann breaks, or "" if it breaks none.
fn broken_rule(make_edit: fn(edit State)) -> Text {
  before = sample()
  var after = copy before, tx = saved_state.fake_tx("ann", Moment.epoch())
  make_edit(edit after)
  saved_state.run_rules(before, after, edit tx)
  tx.broken_rule?.text() else ""
}

fn State.set_used(edit self, name: Str, used: Size) {
  expect @disks.update(name, disk => { disk.used = used })
}

test "only an operator can change the disks" {
  rule = "only an operator can change the disks"
  expect broken_rule(state => { _ = state.reserve("other", "b1", 5) }) == ""
  expect broken_rule(state => state.add_disk("c1", "c", 100)) == rule
  expect broken_rule(state => state.disks.remove("b1")) == rule
  expect broken_rule(state => {
    _ = state.disks.update("b1", disk => { disk.capacity = 7 })
  }) == rule
}

test "a disk's use is the size of its copies" {
  rule = "a disk's use is the size of its copies"
  unpaid = StoredCopy { disk: "b1", size: 5, stage: :incoming }
  expect broken_rule(state => state.set_used("a1", 9)) == rule
  expect broken_rule(state => state.copies.put(("new", "b1"), unpaid)) == rule
}

test "a copy goes through its stages in order" {
  rule = "a copy goes through its stages in order"
  expect broken_rule(state => {
    state.copies.remove(("new", "a1"))
    state.set_used("a1", 0)
  }) == rule

  misfiled = StoredCopy { disk: "b2", size: 0, stage: :incoming }
  expect broken_rule(state => state.copies.put(("new", "b1"), misfiled)) == rule
}

test "a copy takes up room from its reservation until its release" {
  var state = sample()
  expect not state.reserve("new", "a1", 1)
  expect not state.reserve("big", "a1", 91)
  expect state.reserve("big", "a1", 90)

  expect state.discard_incoming("new") == ["a1"]
  expect not state.reserve("small", "a1", 1)

  for _ in 0..2 { state.release("new", "a1") }
  expect state.disks.get("a1")?.used == 90
}
