// The stored data, and the rules that every change to it has to follow.
must only panic explicitly

part state/copies, state/disks, state/planning, state/quotas, state/rules, state/scrubs

import error
import server/saved_state { Tx }
import server/store
import ./options { Quota }
import ./placement { Candidate }
import ./planner { Cause, Move, Plan, PlanDisk, PlanFile }
import ./stages { Stage, StageKind, StoredCopy }
import ./surveys { Survey }
import ./turns { Turn }
import ./volumes { Digest, Erased, Place, ReadBack, Replaced }

pub const operator_role = 1

// Why a planned move wasn't made.
pub type Fault = no_good_copy | target_busy | copy_failed | mismatch

// `homes` are the disks that have its kept copies. Its bytes never change.
pub data StoredFile {
  owner: Text,
  name: Text,
  size: Size,
  sha256: Digest,
  uploaded_at: Moment,
  homes: List<Text>,
  fault: Fault? = none,        // of its latest move
  fault_target: Text? = none,  // where that move was going
  misses: Int = 0,             // how many moves in a row have found no good copy
  damaged: List<Text> = [],    // the homes whose copies are marked
  scrubs_before: Int = 0,      // how many scrubs had started when it was uploaded
}

// Why a move to this disk is expected to fail. Only the lack of a good copy holds for any disk.
pub fn StoredFile.fault_toward(self, disk: Str) -> Fault? {
  if @fault == :no_good_copy or @fault_target == disk { @fault } else { none }
}

fn StoredFile.clear_fault(edit self) {
  @fault = none
  @fault_target = none
  @misses = 0
}

pub type CopyState = good | damaged | offline

// `offline` lists the disks that were found to be so.
pub fn StoredFile.state_at(self, home: Str, offline: [Text]) -> CopyState {
  if @damaged.has(home) { :damaged } else if offline.has(home) { :offline } else { :good }
}

// The order in which to try its copies.
pub fn StoredFile.marked_last(self) -> List<Text> { @homes.sorted_by(home => @damaged.has(home)) }

pub data FileIndexes { owner: store.Index<Text>, owner_and_name: store.Index<(Text, Text)> }

pub FileIndexes is store.Indexes<Text, StoredFile> {
  fn add_keys(edit self, _id: Text, file: StoredFile) {
    @owner.add_amount(file.owner, file.size)
    @owner_and_name.add_unique((file.owner, file.name))
  }
}

pub type State {
  pub readonly files: store.Table<Text, StoredFile, store.InMemory, FileIndexes> = store.Table(),
  pub readonly disks: Disks = store.Table(),
  pub readonly copies: Copies = store.Table(),
  pub readonly uploads: Uploads = store.Table(),
  pub readonly is_paused: Bool = false,
  // This goes up whenever an operator changes what the mover should do.
  pub readonly orders_version: Int = 0,
  // This goes up whenever a read marks a copy or clears its mark, or a stray is taken.
  pub readonly marks_version: Int = 0,
  pub readonly scrub: Scrub = Scrub {},
}

pub State is store.Tables

pub const database = saved_state.Database<State>.new()

pub State is saved_state.Stored {
  keeps_members = true

  fn rules(before: State, after: State, edit tx: Tx) {
    // A new table won't compile until it's listed here, so that its rules aren't forgotten.
    State {
      files: _,
      disks: _,
      copies: _,
      uploads: _,
      is_paused: _,
      orders_version: _,
      marks_version: _,
      scrub: _,
    } = after

    keep_disk_rules(before, after, edit tx)
    keep_copy_rules(before, after, edit tx)
    keep_file_rules(before, after, edit tx)
    keep_new_home_rules(before, after, edit tx)
    keep_counted_on_rules(before, after, edit tx)

    // Each of those rules looks only at the rows that changed. This says what they add up to.
    if not tx.skips_proof {
      proved require if before.is_valid() { after.is_valid() }
    }
  }
}

// ## Files

// Someone else's file gets 404, as if it didn't exist.
pub fn State.file_of(self, member: Str, id: Str) -> StoredFile {
  claim succeeds == (@files.row(id)?.owner == member)
  claim if succeeds { @files.row(id) == result }

  file = error.found(@files.get(id))
  if file.owner != member { fail error.not_found() }
  file
}

// Since a name is used only once, an upload whose reply was lost is safe to send again.
pub fn State.check_name_is_free(self, owner: Str, name: Str) {
  if @files.count_by(it => it.owner_and_name, (owner, name)) > 0 {
    fail error.conflict("you already have a file of that name", code: "taken")
  }
}

// Records an upload, given what was read back from each of its homes, in the same order.
pub fn State.add_file(edit self, tx: Tx, id: Str, take file: StoredFile, found: [ReadBack]) {
  require file.owner == tx.user_id and found.size == file.homes.size >= 1
  claim if succeeds { @files.row(id) == file }
  claim if succeeds and (old self).is_valid() { @is_valid() }

  for i, home in file.homes {
    invariant every j in 0..i {
      @copies.row((id, file.homes[j])) is some(stored)
        and stored.size == file.size
        and stored.stage == :kept(file.sha256)
    }

    invariant every other: Text {
      every disk: Text {
        @copies.row((other, disk)) == (old @copies).row((other, disk))
          or (other == id
            and file.homes.has(disk)
            and @copies.row((other, disk))?.disk == (old @copies).row((other, disk))?.disk)
      }
    }

    @keep_copy(id, file, home, found[i])
  }

  if not every i in 0..file.homes.size { is_alone_in_enclosure(@disks, file.homes, i) } {
    fail error.conflict("the disks changed during the upload", code: "disks_changed")
  }

  // These steps keep the proof quick.
  prove every i in 0..file.homes.size {
    every j in 0..i { file.homes[i] != file.homes[j] }
  } by {
    prove is_alone_in_enclosure(@disks, file.homes, i)
  }

  @uploads.remove(id)
  @files.insert(id, file)
}

// Its copies keep their room until they've been erased.
pub fn State.delete_file(edit self, tx: Tx, id: Str) {
  claim if succeeds and (old self).is_valid() { @is_valid() }

  file = @file_of(tx.user_id, id)
  @files.remove(id)
  @scrub.leave_out(id, file)
  for done, home in file.homes {
    invariant every i in 0..done { @copies.row((id, file.homes[i]))?.stage == :outgoing }
    invariant every other: Text {
      every disk: Text {
        @copies.row((other, disk)) == (old @copies).row((other, disk))
          or (other == id
            and @copies.row((other, disk))?.stage == :outgoing
            and @copies.row((other, disk))?.disk == (old @copies).row((other, disk))?.disk)
      }
    }

    @discard_copy(id, home)
  }
}

// Makes an incoming copy a kept one, if what was read back from it is the file.
fn State.keep_copy(edit self, id: Str, file: StoredFile, disk: Str, found: ReadBack) {
  claim if succeeds {
    found.file_id == id
      and found.disk == disk
      and found.size == file.size
      and found.sha256 == file.sha256
  }

  if found.file_id != id or found.disk != disk { panic("the right copy was read back") }
  if found.size != file.size or found.sha256 != file.sha256 {
    fail error.unavailable("a copy read back wrong", code: "mismatch")
  }

  var stored = @copies.get((id, disk)) else panic("a copy is reserved before it's written")
  stored.keep(found)
  @copies.put((id, disk), stored)
}

// The number of enclosures that have a good copy of this file.
pub fn State.protection(self, file: StoredFile, offline: [Text]) -> Size {
  // It never counts a copy that's marked or offline.
  claim result <= file.homes.count(home => not file.damaged.has(home) and not offline.has(home))
  claim (result >= file.homes.size) == @is_fully_protected(file, offline)

  good = file.homes.filter(home => file.state_at(home, offline) is :good)
  placement.protection(@enclosures_of(good))
}

// None of its copies is marked or offline, and no two share an enclosure.
pub spec fn State.is_fully_protected(self, file: StoredFile, offline: [Text]) -> Bool {
  (every home in file.homes { not file.damaged.has(home) and not offline.has(home) })
    and every i in 0..file.homes.size {
      every j in 0..i {
        @disks.row(file.homes[i])?.enclosure != @disks.row(file.homes[j])?.enclosure
      }
    }
}

// ## Damage

fn State.is_unmarked(self, id: Str, disk: Str) -> Bool {
  @files.get(id) is some(file) and file.homes.has(disk) and not file.damaged.has(disk)
}

fn State.set_excess(edit self, id: Str, disk: Str, excess: Size) {
  if @copies.get((id, disk))?.excess == excess { return }
  _ = @copies.update((id, disk), stored => stored.set_excess(excess))
}

// It does nothing if the copy has been moved or deleted meanwhile.
pub fn State.mark_damaged(edit self, id: Str, disk: Str, size_found: Size?) {
  claim if (old self).counts_on(id, disk) { @files.row(id)?.damaged.has(disk) == true }

  // A disk is charged once for each new mark, however often the damage is found.
  claim if (old @disks).row(disk) is some(was) {
    @disks.row(disk)?.damage_found
      == was.damage_found + if (old self).is_unmarked(id, disk) { 1 } else { 0 }
  }

  var file = @files.get(id) else return
  if not file.homes.has(disk) { return }
  @set_excess(id, disk, if size_found is some(size) { max(size - file.size, 0) } else { 0 })
  if file.damaged.has(disk) { return }

  file.damaged.push(disk)
  @files.put(id, file)
  _ = @disks.update(disk, stored => { stored.damage_found += 1 })
  @marks_version += 1
}

// Records that a copy has been read through and matched, so its file isn't lost.
pub fn State.clear_mark(edit self, id: Str, disk: Str) {
  var file = @files.get(id) else return
  if not file.damaged.has(disk) { return }

  @set_excess(id, disk, 0)
  file.damaged.retain(home => home != disk)
  if file.fault == :no_good_copy { file.clear_fault() }
  @files.put(id, file)
  @marks_version += 1
}

// ## Moves

// Reserves room for the new copy. Returns none if the move isn't possible or needed now.
pub fn State.begin_move(edit self, move: Move, survey: Survey) -> Reservation? {
  claim if result is some(room) {
    room.file_id == move.file_id and room.disk == move.to and @has_reserved(room)
  }

  if move.cause is :damaged and @files.get(move.file_id)?.damaged.has(move.from) != true {
    return none
  }

  file = try @after_move(move)
  room = if move.to == move.from {
    @reserve_spare(move.file_id, move.to, survey)
  } else {
    @reserve(move.file_id, move.to, file.size, survey)
  }

  if room is none { @record_fault(move, :target_busy) }
  room
}

// Has the file count on its new copy in place of the old one, which may then be erased. Returns
// false if the move is no longer possible, and fails unless what was read back is the file.
pub fn State.finish_move(edit self, move: Move, found: ReadBack) -> Bool {
  claim if succeeds and result {
    @files.row(move.file_id) is some(file)
      and file.homes.has(move.to)
      and not file.homes.has(move.from)
  }

  if move.to == move.from { panic("a repair on the same disk ends in finish_repair") }
  var file = @after_move(move) else return false
  @keep_copy(move.file_id, file, move.to, found)
  @discard_copy(move.file_id, move.from)
  file.clear_fault()
  @files.put(move.file_id, file)
  true
}

// Records that a copy has been replaced on its own disk. Returns false if the file has been deleted
// meanwhile.
pub fn State.finish_repair(edit self, replaced: Replaced) -> Bool {
  var file = @files.get(replaced.file_id) else return false
  _ = @copies.update((replaced.file_id, replaced.disk), stored => stored.replace(replaced))
  file.damaged.retain(home => home != replaced.disk)
  file.clear_fault()
  @files.put(replaced.file_id, file)
  true
}

// It does nothing if the file has been deleted meanwhile.
pub fn State.record_fault(edit self, move: Move, fault: Fault) {
  var file = @files.get(move.file_id) else return
  if fault is :no_good_copy { file.misses += 1 } else { file.misses = 0 }
  @files.put(move.file_id, StoredFile { ..file, fault, fault_target: move.to })
}

// The file as this move would leave it. It's none if the file has been deleted or moved since the
// plan was made, or if the new copy would share an enclosure with one that stays.
fn State.after_move(self, move: Move) -> StoredFile? {
  var file = try @files.get(move.file_id)
  at = try file.homes.find(move.from)
  file.homes[at] = move.to
  file.damaged.retain(home => home != move.from)
  if move.to != move.from and file.homes.has(move.from) { return none }
  if not is_alone_in_enclosure(@disks, file.homes, at) { return none }
  file
}

// ## Taking strays

// The ways to replace this copy by a stray on a usable disk, the file's best first.
// Each is a move whose bytes are already there.
pub fn State.moves_to_strays(self, id: Str, from: Str, survey: Survey) -> List<Move> {
  file = @files.get(id) else return []
  cause: Cause = if file.damaged.has(from) { :damaged } else { :retiring }
  placement.rank(id, @candidates(survey))
    .map(disk => Move { file_id: id, size: file.size, from, to: disk.name, cause })
    .filter(move => @may_take_stray(move))
}

// It needs no free room, since it writes nothing. But a disk's use can't pass its capacity.
fn State.may_take_stray(self, move: Move) -> Bool {
  file = @files.get(move.file_id) else return false
  disk = @disks.get(move.to) else panic("disks are never removed")
  (file.damaged.has(move.from) or @disks.get(move.from)?.is_retiring == true)
    and not disk.is_retiring
    and file.size <= disk.capacity - disk.used
    and not @copies.has((move.file_id, move.to))
    and @after_move(move) is not none
}

// Has the file count on a stray in place of its old copy, which may then be erased. Returns false
// if that's no longer possible, and fails unless what was read is the file.
//
// It's all one change, because a stray that was saved as incoming would be erased after a crash.
pub fn State.take_stray(edit self, move: Move, found: ReadBack) -> Bool {
  claim if succeeds and result {
    @files.row(move.file_id) is some(file)
      and file.homes.has(move.to)
      and not file.homes.has(move.from)
      and found.file_id == move.file_id
      and found.disk == move.to
      and found.size == file.size
      and found.sha256 == file.sha256
  }

  // Only an incoming or an outgoing copy is ever swept away, and no stray becomes either.
  claim if succeeds {
    every id: Text {
      every disk: Text {
        if (old @copies).row((id, disk)) is none and @copies.row((id, disk)) is some(stored) {
          stored.stage is :kept(_)
        }
      }
    }
  }

  if not @may_take_stray(move) { return false }

  var disk = @disks.get(move.to) else panic("disks are never removed")
  size = @files.get(move.file_id)?.size else panic("the file has just been found")
  disk.used += size
  @disks.put(move.to, disk)
  @copies.insert((move.file_id, move.to), StoredCopy(move.to, size))
  if not @finish_move(move, found) { panic("the move has just been found to be possible") }
  @marks_version += 1  // A file that was lost can now be repaired.
  true
}
