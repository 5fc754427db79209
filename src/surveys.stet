// Looks over the disks, so that a change or a read of the records, which can't, has what it needs.
//
// A disk is *online* if its folder is found, which is all that a read of a copy needs. It's
// *usable*, and may take a copy, only once its strays have been counted too.
import ./state { database }
import ./strays
import ./volumes

// Which disks are usable. Only `of` makes one, so no room can be handed out without a look.
// Code asks its methods, and claims read its field, so that they don't share a slip in those.
pub type Survey { pub readonly unrecorded_by_disk: Map<Text, Size> }

pub fn Survey.is_usable(self, disk: Str) -> Bool { @unrecorded_by_disk.has(disk) }

// The bytes on a disk that its `used` leaves out: its strays, and what its damaged copies have
// grown by. It's none unless the disk is usable.
pub fn Survey.unrecorded_on(self, disk: Str) -> Size? { @unrecorded_by_disk.get(disk) }

pub fn of(disks: [Text]) -> Survey {
  var unrecorded_by_disk = Map<Text, Size>()
  for disk in disks {
    if strays.look_at(disk).strays is some(tally) {
      unrecorded_by_disk[disk] = tally.bytes + database.state().excess_on(disk)
    }
  }

  Survey { unrecorded_by_disk }
}

pub fn of_every_disk() -> Survey { of(database.state().disk_names()) }

// This counts no strays, so it never waits for a count.
pub fn offline_disks() -> List<Text> { volumes.offline_among(database.state().disk_names()) }
