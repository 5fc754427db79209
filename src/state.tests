// Most of these tests break a rule in `State.rules` on purpose. The routes never do, so nothing
// else would notice if a rule were weakened or removed.

import io
import settings
import sha256
import system { FakeDisk }
import ./helpers { copies_folder, in_turn, io_path, write_copy }
import ./options
import ./stages { forged_copy }
import ./surveys { forged_survey }

with Fs, Disk, FileInfo, FileControl = FakeDisk.new(),
  settings.Given = settings.give(options.Options { disks_folder: "disks" })

const digest: Digest = [7; 32]

fn no_strays() -> Survey {
  forged_survey(Map.of(["a1", "a2", "b1", "b2"], disk => (copy disk, 0)))
}

fn file_on(take homes: List<Text>, owner: Str = "ann") -> StoredFile {
  StoredFile { owner, name: "x", size: 0, sha256: digest, uploaded_at: Moment.epoch(), homes }
}

fn State.set_stage(edit self, file_id: Str, disk: Str, stage: Stage) {
  expect @copies.update((file_id, disk), stored => {
    stored = forged_copy(disk, stored.size, stage)
  })
}

// Ann's file "f" is kept on a1 and b1, and has incoming copies on a2 and b2. The upload "new" has
// 10 bytes on the way to a1, and the disk "old" is retiring.
fn sample() -> State {
  var state = State {}
  for name in ["a1", "a2", "b1", "b2"] {
    state.add_disk(name, name[..1], 100)
    expect state.reserve("f", name, 0, no_strays()) is not none
  }

  for name in ["a1", "b1"] { state.set_stage("f", name, :kept(digest)) }
  state.files.put("f", file_on(["a1", "b1"]))
  expect state.reserve("new", "a1", 10, no_strays()) is not none
  state.add_disk("old", "d", 100)
  state.set_retiring("old", true)
  state
}

// Returns the name of the rule that this edit by Ann breaks, or "" if it breaks none.
fn broken_rule(make_edit: fn(edit State)) -> Text { broken_rule_from(sample(), make_edit) }

fn broken_rule_from(before: State, make_edit: fn(edit State)) -> Text {
  var after = copy before, tx = saved_state.fake_tx("ann", Moment.epoch())
  make_edit(edit after)
  saved_state.run_rules(before, after, edit tx)
  tx.broken_rule?.text() else ""
}

fn State.set_used(edit self, name: Str, used: Size) {
  expect @disks.update(name, disk => { disk.used = used })
}

test "only an operator can change the disks" {
  rule = "only an operator can change the disks"
  expect broken_rule(state => { _ = state.reserve("other", "b1", 5, no_strays()) }) == ""
  expect broken_rule(state => state.add_disk("c1", "c", 100)) == rule
  expect broken_rule(state => state.disks.remove("b1")) == rule
  expect broken_rule(state => state.set_paused(true)) == rule
  expect broken_rule(state => state.set_retiring("b1", true)) == rule
  expect broken_rule(state => state.redeclare_disk("b1", "c", none, no_strays())) == rule
  expect broken_rule(state => {
    _ = state.disks.update("b1", disk => { disk.capacity = 7 })
  }) == rule
}

test "a disk is never removed, even an empty one by an operator" {
  before = sample()
  var after = copy before, tx = saved_state.fake_tx("olga", Moment.epoch(), role: operator_role)
  after.disks.remove("old")
  saved_state.run_rules(before, after, edit tx)
  expect tx.broken_rule?.text() == "a disk is never removed"
}

test "a disk's use is the size of its copies" {
  rule = "a disk's use is the size of its copies"
  unpaid = forged_copy("b1", 5, :incoming)
  expect broken_rule(state => state.set_used("a1", 9)) == rule
  expect broken_rule(state => state.copies.put(("new", "b1"), unpaid)) == rule
}

test "a copy goes through its stages in order" {
  rule = "a copy goes through its stages in order"
  expect broken_rule(state => {
    state.copies.remove(("new", "a1"))
    state.set_used("a1", 0)
  }) == rule

  given_up = forged_copy("b1", 0, :outgoing)
  expect broken_rule(state => state.copies.put(("new", "b1"), given_up)) == rule

  misfiled = forged_copy("b2", 0, :incoming)
  expect broken_rule(state => state.copies.put(("new", "b1"), misfiled)) == rule
}

test "a copy never goes back a stage, and a kept one keeps its hash" {
  (was, now) = each(
    (Stage.outgoing, Stage.kept(digest)),
    (Stage.outgoing, Stage.incoming),
    (Stage.kept(digest), Stage.incoming),
    (Stage.kept([8; 32]), Stage.kept(digest)),
  )
  var before = sample()
  before.set_stage("f", "b2", was)
  expect broken_rule_from(before, state => state.set_stage("f", "b2", now))
    == "a copy goes through its stages in order"
}

test "a copy takes up room from its reservation until its release" {
  var state = sample()
  expect state.reserve("new", "a1", 1, no_strays()) is none
  expect state.reserve("big", "a1", 91, no_strays()) is none
  expect state.reserve("big", "a1", 90, no_strays()) is not none

  in_turn("new", turn => {
    expect state.discard_incoming(turn) == [Leftover { disk: "a1", place: :own }]
  })

  expect state.reserve("small", "a1", 1, no_strays()) is none

  io.make_folders(copies_folder("a1"))
  for _ in 0..2 {
    in_turn("new", turn => state.release(volumes.erase(turn, "a1", :own)))
  }

  expect state.disks.get("a1")?.used == 90
}

test "a retiring disk takes no new copy" {
  late = forged_copy("old", 0, :incoming)
  expect broken_rule(state => state.copies.put(("f", "old"), late))
    == "a retiring disk takes no new copy"

  var before = sample()
  before.set_retiring("a1", true)
  expect broken_rule_from(before, state => {
    _ = state.copies.update(("f", "a1"), stored => stored.reserve_spare())
  }) == "a retiring disk takes no new copy"
}

test "only its owner adds or deletes a file" {
  rule = "only its owner adds or deletes a file"
  expect broken_rule(state => state.files.put("g", file_on([], owner: "bo"))) == rule
  expect broken_rule(state => state.files.put("f", file_on(["a1", "b1"], owner: "bo"))) == rule
}

test "a new file has a copy" {
  expect broken_rule(state => state.files.put("g", StoredFile { ..file_on([]), name: "y" }))
    == "a new file has a copy"
}

test "a file keeps its contents and its number of copies" {
  rule = "a file keeps its contents and its number of copies"
  changed = StoredFile { ..file_on(["a1", "b1"]), sha256: [8; 32] }
  expect broken_rule(state => state.files.put("f", file_on(["a1"]))) == rule
  expect broken_rule(state => state.files.put("f", changed)) == rule
}

// Has "f" count on this disk in place of b1, with its copy there at this stage.
fn State.replace_b1(edit self, disk: Str, stage: Stage) {
  @set_stage("f", disk, stage)
  @set_stage("f", "b1", :outgoing)
  @files.put("f", file_on(["a1", disk]))
}

test "a new copy has been read back and matched" {
  rule = "a new copy has been read back and matched"
  expect broken_rule(state => state.replace_b1("b2", :kept(digest))) == ""
  expect broken_rule(state => state.replace_b1("b2", :incoming)) == rule
  expect broken_rule(state => state.replace_b1("b2", :kept([8; 32]))) == rule

  // This file is larger than the room that its copy has.
  expect broken_rule(state => {
    state.set_stage("new", "a1", :kept(digest))
    state.files.put("new", StoredFile { ..file_on(["a1"]), name: "y", size: 11 })
  }) == rule
}

test "a new copy has an enclosure to itself" {
  expect broken_rule(state => state.replace_b1("a2", :kept(digest)))
    == "a new copy has an enclosure to itself"
}

test "a copy stays while its file counts on it" {
  expect broken_rule(state => state.set_stage("f", "b1", :outgoing))
    == "a copy stays while its file counts on it"
}

test "a copy is kept only while its file counts on it" {
  rule = "a copy is kept only while its file counts on it"
  expect broken_rule(state => state.delete_file(saved_state.fake_tx("ann", Moment.epoch()), "f"))
    == ""
  expect broken_rule(state => state.files.remove("f")) == rule
  expect broken_rule(state => state.set_stage("f", "b2", :kept(digest))) == rule
  expect broken_rule(state => state.set_stage("new", "a1", :kept(digest))) == rule

  // This is a move that forgets to give up the old copy.
  expect broken_rule(state => {
    state.set_stage("f", "b2", :kept(digest))
    state.files.put("f", file_on(["a1", "b2"]))
  }) == rule
}

test "a file is added only if every copy reads back as it was sent" {
  second = each("hello", "hellp", "hell", "hello!")
  var state = sample()
  for disk in ["a1", "b1"] { expect state.reserve("g", disk, 5, no_strays()) is not none }

  tx = saved_state.fake_tx("ann", Moment.epoch())
  file = StoredFile { ..file_on(["a1", "b1"]), name: "y", size: 5, sha256: sha256.sha256("hello") }
  in_turn("g", turn => {
    found = [write_copy(turn, "a1", "hello"), write_copy(turn, "b1", second)]
    state.add_file(tx, "g", file, found) catch e { expect e.status == 503 }
  })

  expect state.files.has("g") == (second == "hello")
}

test "a repair on a copy's own disk takes room for two, until the old bytes are gone" {
  (capacity, is_finished) = (each(9, 10), each(false, true))
  var state = State {}
  state.add_disk("a1", "a", capacity)
  expect state.reserve("f", "a1", 5, no_strays()) is not none
  state.set_stage("f", "a1", :kept(digest))
  state.files.put("f", StoredFile { ..file_on(["a1"]), size: 5, damaged: ["a1"] })

  repair = Move { file_id: "f", size: 5, from: "a1", to: "a1", cause: :damaged }
  room = state.begin_move(repair, no_strays())
  expect room?.place == if capacity == 10 { some(:spare) } else { none }
  if room is none { return }

  in_turn("f", turn => {
    found = write_copy(turn, "a1", "hello", :spare)
    if is_finished { expect state.finish_repair(volumes.replace(turn, found)) }
    expect state.discard_incoming(turn) == [Leftover { disk: "a1", place: :spare }]
    expect state.disks.get("a1")?.used == 10
    for _ in 0..2 { state.release(volumes.erase(turn, "a1", :spare)) }
  })

  expect state.disks.get("a1")?.used == 5
    and state.files.get("f")?.damaged.is_empty() == is_finished
}

test "a stray replaces only a marked or retiring copy" {
  (disk, is_marked) = (each("a1", "b1"), each(false, true))
  var before = sample()
  before.add_disk("c1", "c", 100)
  if is_marked { before.mark_damaged("f", disk, none) } else { before.set_retiring(disk, true) }

  rule = "a stray replaces only a marked or retiring copy"
  stray = forged_copy("c1", 0, :kept(digest))
  expect broken_rule_from(before, state => state.copies.put(("f", "c1"), stray)) == rule
  expect broken_rule_from(before, state => state.copies.put(("new", "c1"), stray)) == rule
  expect broken_rule_from(before, state => {
    state.copies.put(("f", "c1"), stray)
    state.replace_b1("c1", :kept(digest))
  }) == if disk == "b1" { "" } else { rule }
}

// The file "f" is "hello", and is on a1, where it's marked, and b1. The disks have room for it
// once.
fn with_a_marked_copy() -> State {
  var state = State {}
  for name in ["a1", "a2", "b1", "b2"] { state.add_disk(name, name[..1], 5) }

  file = StoredFile { ..file_on(["a1", "b1"]), size: 5, sha256: sha256.sha256("hello") }
  for name in file.homes {
    expect state.reserve("f", name, 5, no_strays()) is not none
    state.set_stage("f", name, :kept(file.sha256))
  }

  state.files.put("f", StoredFile { ..file, damaged: ["a1"] })
  state
}

const to_stray = Move { file_id: "f", size: 5, from: "a1", to: "a2", cause: :damaged }

// Puts a stray on a2, reads it, and offers it in place of a1's copy.
fn State.offer_stray(edit self, contents: Str) -> Bool {
  io.make_folders(copies_folder("a2"))
  io.save(io_path("a2", "f"), contents)
  turns.try_take("f", turn => @take_stray(to_stray, volumes.read_stray(turn, "a2", contents.size)))
    == true
}

test "a stray is taken in one change, and only if it's the file" {
  expect with_a_marked_copy().moves_to_strays("f", "a1", no_strays()) == [to_stray]
  expect broken_rule_from(with_a_marked_copy(), state => {
    expect state.offer_stray("hello")
    expect state.files.get("f")?.homes == ["a2", "b1"] and state.files.get("f")?.damaged == []
    expect state.disks.get("a2")?.used == 5 and state.copies.get(("f", "a1"))?.stage == :outgoing
  }) == ""

  var state = with_a_marked_copy()
  expect state.offer_stray(each("hellp", "hell", "hello!")) fails error.Error { status: 503, .. }
}

type Meanwhile = deleted | unmarked | retired | regrouped | filled | reserved

test "a stray isn't taken if the records have ruled that out since it was chosen" {
  var state = with_a_marked_copy()
  match each(Meanwhile.all) {
    :deleted => state.delete_file(saved_state.fake_tx("ann", Moment.epoch()), "f")
    :unmarked => state.clear_mark("f", "a1")
    :retired => state.set_retiring("a2", true)
    :regrouped => state.redeclare_disk("a2", "b", none, no_strays())
    :filled => expect state.reserve("other", "a2", 1, no_strays()) is not none
    :reserved => expect state.reserve("f", "a2", 0, no_strays()) is not none
  }

  expect state.moves_to_strays("f", "a1", no_strays()).is_empty()
  expect not state.offer_stray("hello") and not state.counts_on("f", "a2")
}
