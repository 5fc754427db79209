// Clears away the copies that no file counts on.
import error
import logging
import server/rules
import server/slots
import ./state { database }
import ./volumes

const one_at_a_time = slots.Limit { name: "file", max_per_key: 1 }

// Runs `work`, which may reserve and write copies of this file, and then clears its leftovers.
// Returns none at once if another task is working on the file.
//
// Every write to a disk happens inside this. So whoever has the turn knows that an incoming copy
// has been abandoned, and that nothing will add to it once its room has been given back.
pub fn with_turn<R: Owned>(file_id: Str, work: fn() -> R fails error.Error) -> R?
    fails error.Error {
  slots.try_run(one_at_a_time, file_id, () => {
    outcome = work() catch failure {
      clear_or_log(file_id)
      fail failure
    }

    clear_or_log(file_id)
    outcome
  })
}

// What can't be cleared stays on the record, so it doesn't fail the work that left it.
fn clear_or_log(file_id: Str) {
  outgoing = database.change(rules.no_caller(), (state, tx) => {
    tx.allow_when_full()
    state.discard_incoming(file_id)
  }) catch failure {
    logging.warn("can't discard a copy", [("file", "{file_id}"), ("why", "{failure}")])
    return
  }

  for disk in outgoing {
    erase(disk, file_id) catch failure {
      logging.warn("can't erase a copy", [("file", "{file_id}"), ("why", "{failure}")])
    }
  }
}

fn erase(disk: Str, file_id: Str) {
  erased = volumes.erase(disk, file_id)
  database.change(rules.no_caller(), (state, tx) => {
    tx.allow_when_full()
    state.release(erased)
  })
}
