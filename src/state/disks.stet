// The disks, and the changes that operators make to them.
part of state

// A disk's name is also the name of its directory. Capitals are left out because some file systems
// would take "A" and "a" for one directory, and "Shelf" and "shelf" must not be two enclosures.
pub type Name = Text where is_name(it), "must be 1 to 64 of a-z, 0-9, - and _"

const name_characters = ascii_set("abcdefghijklmnopqrstuvwxyz0123456789-_")

fn is_name(text: Str) -> Bool {
  1 <= text.size <= 64 and text.bytes.all(byte => name_characters.has(byte))
}

// In bytes, up to a pebibyte.
pub type Capacity = Int where 1 <= it <= 1 << 50

// `used` is the size of all of its copies, at any stage, and of the spares that their repairs hold.
pub data StoredDisk {
  enclosure: Text,
  capacity: Capacity,
  used: Size = 0,
  is_retiring: Bool = false,
  damage_found: Int = 0,  // how often a copy here has become marked
} where used <= capacity

pub type Disks = store.Table<Text, StoredDisk>

pub fn State.disk_names(self) -> List<Text> { @disks.all().keys() }

pub fn State.add_disk(edit self, name: Str, enclosure: Str, capacity: Capacity) {
  if @disks.has(name) {
    fail error.conflict("there's already a disk of that name", code: "taken")
  }

  @disks.insert(name, StoredDisk { enclosure, capacity })
  @orders_version += 1
}

// Corrects what was declared about a disk. Its copies stay until they're moved.
// A disk that strays have overfilled may keep its capacity, or be given more.
pub fn State.redeclare_disk(
  edit self,
  name: Str,
  enclosure: Name?,
  capacity: Capacity?,
  survey: Survey,
) {
  disk = error.found(@disks.get(name))
  new_capacity = capacity else disk.capacity
  held = disk.used + (survey.unrecorded_on(name) else 0)
  if new_capacity < disk.capacity and new_capacity < held {
    fail error.conflict("the disk already holds more than that", code: "too_small")
  }

  @disks.put(name, StoredDisk {
    ..disk,
    enclosure: enclosure else disk.enclosure,
    capacity: new_capacity,
  })

  @orders_version += 1
}

pub fn State.set_retiring(edit self, name: Str, is_retiring: Bool) {
  @disks.put(name, StoredDisk { ..error.found(@disks.get(name)), is_retiring })
  @orders_version += 1
}

pub fn State.set_paused(edit self, is_paused: Bool) {
  @is_paused = is_paused
  @orders_version += 1
}

pub fn State.enclosures_of(self, disks: [Text]) -> List<Text> {
  claim result.size == disks.size
  claim every i in 0..disks.size { @disks.row(disks[i])?.enclosure == result[i] }

  disks.map(disk => @disks.get(disk)?.enclosure else panic("disks are never removed"))
}

// The disks that may take new copies.
fn State.candidates(self, survey: Survey) -> List<Candidate> {
  @disks.all().to_list().filter_map(((name, disk)) => {
    if disk.is_retiring { return none }
    unrecorded = try survey.unrecorded_on(name)
    Candidate {
      name,
      enclosure: disk.enclosure,
      capacity: disk.capacity,
      free: disk.capacity - disk.used - unrecorded,
    }
  })
}

// Whether none of the other disks in the list shares an enclosure with the one at this position.
fn is_alone_in_enclosure(disks: Disks, homes: [Text], at: Size) -> Bool {
  require at < homes.size

  // The rules and the code both call this, so only this claim would notice a mistake in it.
  claim result == every other in 0..homes.size {
    other == at or disks.row(homes[other])?.enclosure != disks.row(homes[at])?.enclosure
  }

  every other in 0..homes.size {
    other == at or disks.get(homes[other])?.enclosure != disks.get(homes[at])?.enclosure
  }
}
