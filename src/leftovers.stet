// Clears away the copies that no file counts on. Most are erased, but one that may be its file's
// last becomes a stray.
import error
import logging
import tasks
import server/rules
import server/saved_state
import ./damage
import ./readers { Readers }
import ./state { Leftover, State, database }
import ./strays
import ./turns { Turn }
import ./volumes { Place }

const sweep_interval = 10s

// A disk that has gone read-only would otherwise flood the log at every sweep.
const max_failures_per_sweep = 10

// Each try may read a whole file, so a sweep also rests this many times as long as its failures
// took.
const rest_per_failure = 10

const turn_poll_interval = 50ms

// Runs `work`, which may reserve and write copies of this file, and then clears its leftovers.
// Returns none at once if another task is working on the file.
pub fn with_turn<R: Owned>(file_id: Str, work: fn(Turn) -> R fails error.Error) -> R?
    fails error.Error {
  turns.try_take(file_id, turn => {
    earlier = database.state().disks_with_leftovers(file_id)
    outcome = work(turn) catch failure {
      // An upload that's canceled stops counting at once too.
      _ = as_cleanup(() => clear(turn, earlier))
      fail failure
    }

    _ = clear(turn, earlier)
    outcome
  })
}

// Like `with_turn`, but waits for the turn. Returns none if the task is canceled first.
pub fn with_turn_when_free<R: Owned>(file_id: Str, work: fn(Turn) -> R fails error.Error) -> R?
    fails error.Error {
  loop {
    if with_turn(file_id, work) is some(outcome) { return outcome }
    if tasks.sleep(turn_poll_interval) is not :woke { return none }
  }
}

// Clears a file's leftovers without waiting for a sweep, and returns false if something failed.
// Returns none at once if another task has its turn.
pub fn clear_if_idle(file_id: Str) -> Bool? {
  turns.try_take(file_id, turn => clear(turn, database.state().disks_with_leftovers(file_id)))
}

// Clears what a crash, a panic or a disk's fault has left, for as long as the server runs. Each
// disk has a task of its own, since one that comes back full of old copies can take hours.
pub fn keep_sweeping() {
  while not tasks.is_canceled() {
    disks = database.state().disk_names()
    _ = tasks.race(
      () => await_more_disks(disks.size),
      () => {
        _ = tasks.map(disks, disk => keep_sweeping_disk(disk))
        tasks.sleep(forever)  // There may be no disks yet.
      },
    )
  }
}

fn await_more_disks(count: Int) {
  while tasks.sleep(sweep_interval) is :woke and database.state().disks.size() == count {}
}

fn keep_sweeping_disk(disk: Str) {
  var backlog = List<Text>()
  loop {
    wasted = sweep(disk, edit backlog)
    if tasks.sleep(sweep_interval + wasted * rest_per_failure) is not :woke { return }
  }
}

// `backlog` has the files that this disk's last sweep didn't reach. It goes on with those, so that
// copies that can never be erased don't hide the rest. Returns how long it spent on failures.
fn sweep(disk: Str, edit backlog: List<Text>) -> Duration {
  // This also counts the disk's strays, at a start and when it's back, if no request has yet.
  is_online = strays.look_at(disk).presence.is_online() catch _ { false }
  if backlog.is_empty() {
    if is_online { backlog += database.state().files_at(disk, :outgoing) }
    backlog += database.state().files_at(disk, :incoming)
  }

  var failures = 0, wasted = 0s
  while backlog.pop() is some(file_id) {
    began = Clock.monotonic()
    if clear_if_idle(file_id) == false {
      failures += 1
      wasted += Clock.monotonic() - began
    }

    if failures == max_failures_per_sweep or tasks.is_canceled() { break }
  }

  wasted
}

// Takes off the record those of a file's leftovers that are online and not being read, and returns
// false if something failed. Each is erased, or set aside as a stray if the file may need it. The
// rest stay on the record for a later sweep.
//
// The disks in `earlier` had theirs before this turn. Since then the file's other copies may have
// gone bad, or the records may have been restored, so such a leftover could be its last copy.
//
// Writing a copy takes the file's turn too. So a copy that's incoming now has been abandoned.
fn clear(turn: Turn, earlier: [Text]) -> Bool {
  // Bytes are erased only once a saved change has shown their copy to be outgoing.
  claim before volumes.erase(held, disk, place) {
    held.file_id == turn.file_id
      and any saved_state.Database<State>.change<List<Leftover>>(_, _) returned saved {
        (any leftover in saved { leftover.disk == disk and leftover.place == place })
          and any State.discard_incoming(_, given) returned listed {
            given.file_id == turn.file_id and listed == saved
          }
      }
  }

  // A copy that's erased while it's open would go on taking up the room that's given back.
  claim before volumes.erase(_, disk, place) {
    if place is :own {
      last Readers.is_being_read(disk, turn.file_id) returned false
    } else {
      last Readers.is_old_being_read(disk, turn.file_id) returned false
    }
  }

  // One from before this turn is erased only if it has just been found not to be needed.
  claim before volumes.erase(_, disk, place) {
    not earlier.has(disk) or last is_needless(turn.file_id, disk, place) returned true
  }

  file_id = turn.file_id
  outgoing = database.change(rules.no_caller(), (state, tx) => {
    tx.allow_when_full()
    state.discard_incoming(turn)
  }) catch failure {
    logging.warn("can't discard a copy", [("file", "{file_id}"), ("why", "{failure}")])
    return false
  }

  var has_failed = false
  for leftover in outgoing {
    {
      if not volumes.is_online(leftover.disk) or is_being_read(file_id, leftover) { continue }
      if not earlier.has(leftover.disk) or is_needless(file_id, leftover.disk, leftover.place) {
        erase(turn, leftover)
      } else {
        set_aside(turn, leftover)
      }
    } catch failure {
      logging.warn("can't erase a copy", [("file", "{file_id}"), ("why", "{failure}")])
      has_failed = true
    }
  }

  not has_failed
}

fn is_being_read(file_id: Str, leftover: Leftover) -> Bool {
  match leftover.place {
    :own => Readers.is_being_read(leftover.disk, file_id)
    :spare => Readers.is_old_being_read(leftover.disk, file_id)
  }
}

// Whether the file can't need the bytes in this place. Fails if there's no telling just now.
fn is_needless(file_id: Str, disk: Str, place: Place) -> Bool {
  // Its file isn't on record, or it has another size, or a current copy has been read and matched.
  claim if succeeds and result {
    any saved_state.Database<State>.state() returned saved {
      saved.files.row(file_id) is not some(file)
        or volumes.has_size(disk, file_id, place, file.size) returned false
        or damage.find_intact(file_id, file) returned :found(_)
    }
  }

  file = database.state().files.get(file_id) else return true
  if not volumes.has_size(disk, file_id, place, file.size) { return true }
  match damage.find_intact(file_id, file) {
    :found(_) => true
    :no_good_copy => false
    :unsure => fail error.unavailable("the file's other copies can't be checked just now")
  }
}

// Leaves the bytes where they are, as a stray. If the file has been deleted meanwhile, they're left
// for the next sweep.
fn set_aside(turn: Turn, leftover: Leftover) {
  size = database.state().files.get(turn.file_id)?.size else return
  name = volumes.name_at(turn.file_id, leftover.place)
  strays.while_setting_aside(leftover.disk, name, size, () => {
    database.change(rules.no_caller(), (state, tx) => {
      tx.allow_when_full()
      state.set_aside(turn, leftover)
    })
  })
}

fn erase(turn: Turn, leftover: Leftover) {
  erased = volumes.erase(turn, leftover.disk, leftover.place)
  strays.forget(erased)  // A move may have failed before it could replace one.
  database.change(rules.no_caller(), (state, tx) => {
    tx.allow_when_full()
    state.release(erased)
  })
}
