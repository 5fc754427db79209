// How a file comes to count on another copy: by a move, a repair or a stray that's taken.
part of state

// Why a planned move wasn't made.
pub type Fault = no_good_copy | target_busy | copy_failed | mismatch

// Why a move to this disk is expected to fail. Only the lack of a good copy holds for any disk.
pub fn StoredFile.fault_toward(self, disk: Str) -> Fault? {
  if @fault == :no_good_copy or @fault_target == disk { @fault } else { none }
}

fn StoredFile.clear_fault(edit self) {
  @fault = none
  @fault_target = none
  @misses = 0
}

// Reserves room for the new copy. Returns none if the move isn't possible or needed now.
pub fn State.begin_move(edit self, move: Move, survey: Survey) -> Reservation? {
  claim if result is some(room) {
    room.file_id == move.file_id and room.disk == move.to and @has_reserved(room)
  }

  if move.cause is :damaged and @files.get(move.file_id)?.damaged.has(move.from) != true {
    return none
  }

  file = try @after_move(move)
  room = if move.to == move.from {
    @reserve_spare(move.file_id, move.to, survey)
  } else {
    @reserve(move.file_id, move.to, file.size, survey)
  }

  if room is none { @record_fault(move, :target_busy) }
  room
}

// Has the file count on its new copy in place of the old one, which may then be erased. Returns
// false if the move is no longer possible, and fails unless what was read back is the file.
pub fn State.finish_move(edit self, move: Move, found: ReadBack) -> Bool {
  claim if succeeds and result {
    @files.row(move.file_id) is some(file)
      and file.homes.has(move.to)
      and not file.homes.has(move.from)
  }

  if move.to == move.from { panic("a repair on the same disk ends in finish_repair") }
  var file = @after_move(move) else return false
  @keep_copy(move.file_id, file, move.to, found)
  @discard_copy(move.file_id, move.from)
  file.clear_fault()
  @files.put(move.file_id, file)
  true
}

// Records that a copy has been replaced on its own disk. Returns false if the file has been deleted
// meanwhile.
pub fn State.finish_repair(edit self, replaced: Replaced) -> Bool {
  var file = @files.get(replaced.file_id) else return false
  _ = @copies.update((replaced.file_id, replaced.disk), stored => stored.replace(replaced))
  file.damaged.retain(home => home != replaced.disk)
  file.clear_fault()
  @files.put(replaced.file_id, file)
  true
}

// It does nothing if the file has been deleted meanwhile.
pub fn State.record_fault(edit self, move: Move, fault: Fault) {
  var file = @files.get(move.file_id) else return
  if fault is :no_good_copy { file.misses += 1 } else { file.misses = 0 }
  @files.put(move.file_id, StoredFile { ..file, fault, fault_target: move.to })
}

// The file as this move would leave it. It's none if the file has been deleted or moved since the
// plan was made, or if the new copy would share an enclosure with one that stays.
fn State.after_move(self, move: Move) -> StoredFile? {
  var file = try @files.get(move.file_id)
  at = try file.homes.find(move.from)
  file.homes[at] = move.to
  file.damaged.retain(home => home != move.from)
  if move.to != move.from and file.homes.has(move.from) { return none }
  if not is_alone_in_enclosure(@disks, file.homes, at) { return none }
  file
}

// ## Taking strays

// The ways to replace this copy by a stray on a usable disk, the file's best first.
// Each is a move whose bytes are already there.
pub fn State.moves_to_strays(self, id: Str, from: Str, survey: Survey) -> List<Move> {
  file = @files.get(id) else return []
  cause: Cause = if file.damaged.has(from) { :damaged } else { :retiring }
  placement.rank(id, @candidates(survey))
    .map(disk => Move { file_id: id, size: file.size, from, to: disk.name, cause })
    .filter(move => @may_take_stray(move))
}

// It needs no free room, since it writes nothing. But a disk's use can't pass its capacity.
fn State.may_take_stray(self, move: Move) -> Bool {
  file = @files.get(move.file_id) else return false
  disk = @disks.get(move.to) else panic("disks are never removed")
  (file.damaged.has(move.from) or @disks.get(move.from)?.is_retiring == true)
    and not disk.is_retiring
    and file.size <= disk.capacity - disk.used
    and not @copies.has((move.file_id, move.to))
    and @after_move(move) is not none
}

// Has the file count on a stray in place of its old copy, which may then be erased. Returns false
// if that's no longer possible, and fails unless what was read is the file.
//
// It's all one change, because a stray that was saved as incoming would be erased after a crash.
pub fn State.take_stray(edit self, move: Move, found: ReadBack) -> Bool {
  claim if succeeds and result {
    @files.row(move.file_id) is some(file)
      and file.homes.has(move.to)
      and not file.homes.has(move.from)
      and found.file_id == move.file_id
      and found.disk == move.to
      and found.size == file.size
      and found.sha256 == file.sha256
  }

  // Only an incoming or an outgoing copy is ever swept away, and no stray becomes either.
  claim if succeeds {
    every id: Text {
      every disk: Text {
        if (old @copies).row((id, disk)) is none and @copies.row((id, disk)) is some(stored) {
          stored.stage is :kept(_)
        }
      }
    }
  }

  if not @may_take_stray(move) { return false }

  var disk = @disks.get(move.to) else panic("disks are never removed")
  size = @files.get(move.file_id)?.size else panic("the file has just been found")
  disk.used += size
  @disks.put(move.to, disk)
  @copies.insert((move.file_id, move.to), StoredCopy(move.to, size))
  if not @finish_move(move, found) { panic("the move has just been found to be possible") }
  @mover_wakeups += 1  // A file that was lost can now be repaired.
  true
}
