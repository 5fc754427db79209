// Clears away the copies that no file counts on.
import error
import logging
import tasks
import server/rules
import server/saved_state
import server/slots
import ./readers { Readers }
import ./state { State, database }
import ./volumes

const one_at_a_time = slots.Limit { name: "file", max_per_key: 1 }
const sweep_interval = 10s

// A disk that has gone read-only would otherwise flood the log at every sweep.
const max_failures_per_sweep = 10

// Runs `work`, which may reserve and write copies of this file, and then clears its leftovers.
// Returns none at once if another task is working on the file.
//
// Every write to a disk happens inside this. So whoever has the turn knows that an incoming copy
// has been abandoned, and that nothing will add to it once its room has been given back.
pub fn with_turn<R: Owned>(file_id: Str, work: fn() -> R fails error.Error) -> R?
    fails error.Error {
  slots.try_run(one_at_a_time, file_id, () => {
    outcome = work() catch failure {
      _ = clear(file_id)
      fail failure
    }

    _ = clear(file_id)
    outcome
  })
}

// Clears a file's leftovers without waiting for a sweep, unless another task has its turn.
pub fn clear_if_idle(file_id: Str) {
  _ = slots.try_run(one_at_a_time, file_id, () => clear(file_id))
}

// Clears what a crash, a panic or a disk's fault has left, for as long as the server runs.
pub fn keep_sweeping() {
  loop {
    for disk in database.state().disks.all().keys() { sweep(disk) }
    if tasks.sleep(sweep_interval) is not :woke { return }
  }
}

fn sweep(disk: Str) {
  var file_ids = database.state().files_at(disk, :incoming), failures = 0
  if volumes.is_online(disk) { file_ids += database.state().files_at(disk, :outgoing) }

  for file_id in file_ids {
    if slots.try_run(one_at_a_time, file_id, () => clear(file_id)) == false { failures += 1 }
    if failures == max_failures_per_sweep or tasks.is_canceled() { return }
  }
}

// Erases those of a file's leftovers that are online and not being read, and returns false if
// something failed. The rest stay on the record for a later sweep. The caller has the file's turn.
fn clear(file_id: Str) -> Bool {
  // Bytes are erased only once a saved change has shown their copy to be outgoing.
  claim before volumes.erase(disk, erased_id) {
    erased_id == file_id
      and any saved_state.Database<State>.change<List<Text>>(_, _) returned saved {
        saved.has(disk)
          and any State.discard_incoming(_, id) returned listed {
            id == file_id and listed == saved
          }
      }
  }

  outgoing = database.change(rules.no_caller(), (state, tx) => {
    tx.allow_when_full()
    state.discard_incoming(file_id)
  }) catch failure {
    logging.warn("can't discard a copy", [("file", "{file_id}"), ("why", "{failure}")])
    return false
  }

  var has_failed = false
  for disk in outgoing {
    if not volumes.is_online(disk) or Readers.is_being_read(disk, file_id) { continue }
    erase(disk, file_id) catch failure {
      logging.warn("can't erase a copy", [("file", "{file_id}"), ("why", "{failure}")])
      has_failed = true
    }
  }

  not has_failed
}

fn erase(disk: Str, file_id: Str) {
  erased = volumes.erase(disk, file_id)
  database.change(rules.no_caller(), (state, tx) => {
    tx.allow_when_full()
    state.release(erased)
  })
}
