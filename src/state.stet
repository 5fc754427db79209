// The stored data, and the rules that every change to it has to follow.
must only panic explicitly

import error
import server/saved_state { Tx }
import server/store

pub const operator_role = 1

// A disk's name is also the name of its directory. Capitals are left out because some file systems
// would take "A" and "a" for one directory, and "Shelf" and "shelf" must not be two enclosures.
pub type Name = Text where is_name(it), "must be 1 to 64 of a-z, 0-9, - and _"

const name_characters = ascii_set("abcdefghijklmnopqrstuvwxyz0123456789-_")

fn is_name(text: Str) -> Bool {
  1 <= text.size <= 64 and text.bytes.all(byte => name_characters.has(byte))
}

// In bytes, up to a pebibyte.
pub type Capacity = Int where 1 <= it <= 1 << 50

// `used` is the size of all of its copies, at any stage.
pub data StoredDisk { enclosure: Text, capacity: Capacity, used: Size = 0 } where used <= capacity

// A copy's row is saved before its first byte is written, and removed after its last is gone, so
// the rows cover whatever a crash leaves on a disk. Bytes are written only to an incoming copy, and
// erased only from an outgoing one.
pub type Stage = incoming | outgoing

// `disk` repeats a part of the key, because the rule on totals is given only the row.
pub data StoredCopy { disk: Text, size: Size, stage: Stage }

pub type State {
  pub readonly disks: store.Table<Text, StoredDisk> = store.Table(),
  pub readonly copies: store.Table<(Text, Text), StoredCopy> = store.Table(),  // by file and disk
}

pub State is store.Tables

pub const database = saved_state.Database<State>.new()

pub State is saved_state.Stored {
  keeps_members = true

  fn rules(before: State, after: State, edit tx: Tx) {
    State { disks, copies } = after  // A new table won't compile until it's listed here.

    is_as_declared = disks.all_changes(before.disks, (_, was, now) => {
      was?.enclosure == now?.enclosure and was?.capacity == now?.capacity
    })

    tx.guard_rule(
      "only an operator can change the disks",
      tx.role >= operator_role or is_as_declared,
    )

    adds_up = copies.totals_match(
      before.copies,
      key: stored => stored.disk,
      amount: stored => stored.size,
      totals: disks,
      totals_before: before.disks,
      total: disk => disk.used,
    )
    kept_adds_up = tx.keeps_rule("a disk's use is the size of its copies", adds_up)
    proved require kept_adds_up

    is_in_order = copies.all_changes(before.copies, ((_, disk), was, now) => match (was, now) {
      (none, some(added)) => added.stage is :incoming and added.disk == disk
      (some(removed), none) => removed.stage is :outgoing
      (some(first), some(then)) =>
        first.disk == then.disk and first.size == then.size and then.stage is not :incoming
      (none, none) => true
    })

    kept_in_order = tx.keeps_rule("a copy goes through its stages in order", is_in_order)
    proved require kept_in_order
  }
}

// ## Disks

pub fn State.add_disk(edit self, name: Str, enclosure: Str, capacity: Capacity) {
  if @disks.has(name) {
    fail error.conflict("there's already a disk of that name", code: "taken")
  }

  @disks.insert(name, StoredDisk { enclosure, capacity })
}

// ## Room for copies

// Sets room aside for an incoming copy. Returns false, and changes nothing, if the disk hasn't the
// room or still has another copy of this file.
pub fn State.reserve(edit self, file_id: Str, disk_name: Str, size: Size) -> Bool {
  var disk = @disks.get(disk_name) else panic("disks are never removed")
  if size > disk.capacity - disk.used or @copies.has((file_id, disk_name)) { return false }

  disk.used += size
  @disks.put(disk_name, disk)
  @copies.insert((file_id, disk_name), StoredCopy { disk: disk_name, size, stage: :incoming })
  true
}

// Gives up a file's incoming copies, and returns the disks that have an outgoing one. Nothing may
// be writing to them.
pub fn State.discard_incoming(edit self, file_id: Str) -> List<Text> {
  var outgoing = List<Text>()
  for key in @copies.all().under(file_id).keys() {
    var stored = @copies.get(key) else panic("the walk has just found it")
    stored.stage = :outgoing
    @copies.put(key, stored)
    outgoing.push(key.1)
  }

  outgoing
}

// Gives a disk back the room of an outgoing copy whose bytes are gone.
pub fn State.release(edit self, file_id: Str, disk_name: Str) {
  key = (file_id, disk_name)
  stored = @copies.get(key) else return  // An earlier try was saved after all.
  if stored.stage is not :outgoing { panic("only an outgoing copy is erased") }

  var disk = @disks.get(stored.disk) else panic("disks are never removed")
  disk.used = Size.of(disk.used - stored.size) else panic("its use includes this copy")
  @disks.put(stored.disk, disk)
  @copies.remove(key)
}
