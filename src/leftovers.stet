// Clears away the copies that no file counts on.
import error
import logging
import tasks
import server/rules
import server/saved_state
import ./readers { Readers }
import ./state { Leftover, State, database }
import ./strays
import ./turns { Turn }
import ./volumes

const sweep_interval = 10s

// A disk that has gone read-only would otherwise flood the log at every sweep.
const max_failures_per_sweep = 10

// Runs `work`, which may reserve and write copies of this file, and then clears its leftovers.
// Returns none at once if another task is working on the file.
pub fn with_turn<R: Owned>(file_id: Str, work: fn(Turn) -> R fails error.Error) -> R?
    fails error.Error {
  turns.try_take(file_id, turn => {
    outcome = work(turn) catch failure {
      _ = as_cleanup(() => clear(turn))  // An upload that's canceled stops counting at once too.
      fail failure
    }

    _ = clear(turn)
    outcome
  })
}

// Clears a file's leftovers without waiting for a sweep, unless another task has its turn.
pub fn clear_if_idle(file_id: Str) { _ = turns.try_take(file_id, turn => clear(turn)) }

// Clears what a crash, a panic or a disk's fault has left, for as long as the server runs.
pub fn keep_sweeping() {
  var backlogs = Map<Text, List<Text>>()
  loop {
    for disk in database.state().disks.all().keys() {
      sweep(disk, edit backlogs.get_or_insert(disk, []))
    }

    if tasks.sleep(sweep_interval) is not :woke { return }
  }
}

// `backlog` has the files that this disk's last sweep didn't reach. It goes on with those, so that
// copies that can never be erased don't hide the rest.
fn sweep(disk: Str, edit backlog: List<Text>) {
  // This also counts the disk's strays, at a start and when it's back, if no request has yet.
  is_online = strays.look_at(disk).is_online() catch _ { false }
  if backlog.is_empty() {
    if is_online { backlog += database.state().files_at(disk, :outgoing) }
    backlog += database.state().files_at(disk, :incoming)
  }

  var failures = 0
  while backlog.pop() is some(file_id) {
    if turns.try_take(file_id, turn => clear(turn)) == false { failures += 1 }
    if failures == max_failures_per_sweep or tasks.is_canceled() { return }
  }
}

// Erases those of a file's leftovers that are online and not being read, and returns false if
// something failed. The rest stay on the record for a later sweep.
//
// Writing a copy takes the file's turn too. So a copy that's incoming now has been abandoned.
fn clear(turn: Turn) -> Bool {
  // Bytes are erased only once a saved change has shown their copy to be outgoing.
  claim before volumes.erase(held, disk, place) {
    held.file_id == turn.file_id
      and any saved_state.Database<State>.change<List<Leftover>>(_, _) returned saved {
        (any leftover in saved { leftover.disk == disk and leftover.place == place })
          and any State.discard_incoming(_, given) returned listed {
            given.file_id == turn.file_id and listed == saved
          }
      }
  }

  // A copy that's erased while it's open would go on taking up the room that's given back.
  claim before volumes.erase(_, disk, place) {
    if place is :own {
      last Readers.is_being_read(disk, turn.file_id) returned false
    } else {
      last Readers.is_old_being_read(disk, turn.file_id) returned false
    }
  }

  file_id = turn.file_id
  outgoing = database.change(rules.no_caller(), (state, tx) => {
    tx.allow_when_full()
    state.discard_incoming(turn)
  }) catch failure {
    logging.warn("can't discard a copy", [("file", "{file_id}"), ("why", "{failure}")])
    return false
  }

  var has_failed = false
  for leftover in outgoing {
    {
      if not volumes.is_online(leftover.disk) or is_being_read(file_id, leftover) { continue }
      erase(turn, leftover)
    } catch failure {
      logging.warn("can't erase a copy", [("file", "{file_id}"), ("why", "{failure}")])
      has_failed = true
    }
  }

  not has_failed
}

fn is_being_read(file_id: Str, leftover: Leftover) -> Bool {
  match leftover.place {
    :own => Readers.is_being_read(leftover.disk, file_id)
    :spare => Readers.is_old_being_read(leftover.disk, file_id)
  }
}

fn erase(turn: Turn, leftover: Leftover) {
  erased = volumes.erase(turn, leftover.disk, leftover.place)
  strays.forget(erased)  // A move may have failed before it could replace one.
  database.change(rules.no_caller(), (state, tx) => {
    tx.allow_when_full()
    state.release(erased)
  })
}
