// The stored data, and the rules that every change to it has to follow.
import error
import server/saved_state { Tx }
import server/store

pub const operator_role = 1

// A disk's name is also the name of its directory. Capitals are left out because some file systems
// would take "A" and "a" for one directory, and "Shelf" and "shelf" must not be two enclosures.
pub type Name = Text where is_name(it), "must be 1 to 64 of a-z, 0-9, - and _"

const name_characters = ascii_set("abcdefghijklmnopqrstuvwxyz0123456789-_")

fn is_name(text: Str) -> Bool {
  1 <= text.size <= 64 and text.bytes.all(byte => name_characters.has(byte))
}

// In bytes, up to a pebibyte.
pub type Capacity = Int where 1 <= it <= 1 << 50

pub data StoredDisk { enclosure: Text, capacity: Capacity }

pub type State { pub readonly disks: store.Table<Text, StoredDisk> = store.Table() }
pub State is store.Tables

pub const database = saved_state.Database<State>.new()

pub State is saved_state.Stored {
  keeps_members = true

  fn rules(before: State, after: State, edit tx: Tx) {
    State { disks } = after  // A new table won't compile until it's listed here.

    is_unchanged = disks.all_changes(before.disks, (_, _, _) => false)
    tx.guard_rule("only an operator can change the disks", tx.role >= operator_role or is_unchanged)
  }
}

pub fn State.add_disk(edit self, name: Str, enclosure: Str, capacity: Capacity) {
  if @disks.has(name) {
    fail error.conflict("there's already a disk of that name", code: "taken")
  }

  @disks.insert(name, StoredDisk { enclosure, capacity })
}
