// Counts the strays: the files in a disk's folder that the records don't list for that disk, as
// after an older backup of them is restored. No count is saved, so each start makes new ones.
import error
import logging
import tasks
import server/slots
import ./state { State, database }
import ./volumes { Erased, Mount, Presence }

pub data Tally { count: Size = 0, bytes: Size = 0 }

// What a look at a disk found. Its `strays` are none if it's offline, or if its folder couldn't be
// read through.
pub data Census { presence: Presence, strays: Tally? = none }

// Counts a disk's strays first, unless that's been done since it came online. A count doesn't see
// what's put there later, so `recount_if_none` has one that found no strays made again.
pub fn look_at(disk: Str, recount_if_none: Bool = false) -> Census {
  first = look_without_counting(disk)
  if not first.needs_count(recount_if_none) { return first }

  // Whoever else needs the count waits for it, and doesn't make another.
  in_counting_slot(disk, () => {
    latest = look_without_counting(disk)
    if latest.needs_count(recount_if_none) {
      Census { ..latest, strays: count(disk) }
    } else {
      latest
    }
  }) else Census { presence: first.presence }
}

fn Census.needs_count(self, recount_if_none: Bool) -> Bool {
  @presence.is_online() and (@strays is none or (recount_if_none and @strays?.count == 0))
}

// Counts the strays of each disk that needs it, as all do after a start.
pub fn count_where_needed() {
  for disk in database.state().disk_names() { _ = look_at(disk) }
}

// Returns none if the task is canceled first.
fn in_counting_slot<R>(disk: Str, work: fn() -> R fails error.Error) -> R? fails error.Error {
  slots.run_when_free("strays of {disk}", () => 1, forever, work)
}

// Fails if strays that were found after a copy was begun have taken its room.
pub fn check_room(disk: Str) {
  state = database.state()
  stored = state.disks.get(disk) else panic("disks are never removed")
  catch_up(state, disk)
  if stored.used + Counts.bytes_on(disk) + state.excess_on(disk) > stored.capacity {
    fail error.new(507, "a disk turned out to have too little room", code: "no_room")
  }
}

// Stops counting what's been erased, if it was a stray.
pub fn forget(erased: Erased) {
  Counts.forget_file(erased.disk, volumes.name_at(erased.file_id, erased.place))
}

// The disks whose last count has a stray with exactly this name. It doesn't look at them.
pub fn holders_of(file_id: Str) -> List<Text> { Counts.holders_of(file_id) }

// Called before a change that may take this stray. It stops counting once the records show that,
// so that its bytes are never left out, nor counted twice while that change's task catches up.
pub fn expect_taken(disk: Str, file_id: Str) {
  catch_up(database.state(), disk)
  Counts.set_offered(disk, file_id)
}

// Runs a change that may drop this name from the disk's records. In the same way, it counts as a
// stray once they show that. No count runs meanwhile, since one could miss it.
pub fn add(disk: Str, name: Str, size: Size, change: fn() fails error.Error) {
  _ = in_counting_slot(disk, () => {
    catch_up(database.state(), disk)
    Counts.set_coming(disk, name, size)
    change()
    catch_up(database.state(), disk)
    true
  })
}

// Brings a disk's count into line with what the records show of those two kinds of change.
fn catch_up(state: State, disk: Str) {
  if Counts.offered_on(disk) is some(file_id) and state.counts_on(file_id, disk) {
    Counts.forget_file(disk, file_id)
  }

  name = Counts.coming_to(disk) else return
  if not is_listed(state, disk, name) and Counts.add_coming(disk, name) is some(size) {
    log_stray(disk, name, size)
  }
}

fn log_stray(disk: Str, name: Str, size: Size) {
  logging.warn("found a stray", [("disk", "{disk}"), ("file", "{name}"), ("bytes", "{size}")])
}

fn look_without_counting(disk: Str) -> Census {
  presence = volumes.look_for(disk)
  :online(mount) = presence else {
    Counts.forget_disk(disk)
    return Census { presence }
  }

  catch_up(database.state(), disk)
  Census { presence, strays: Counts.tally_of(disk, mount) }
}

// Returns none if the folder can't be read through.
fn count(disk: Str) -> Tally? {
  :online(mount) = volumes.look_for(disk) else return none

  // A copy's row is saved before its first byte and outlasts its last. So the records are asked
  // about each name after it's been listed, and before it's measured.
  sizes = volumes.sizes_on(disk, except: name => is_listed(database.state(), disk, name)) catch e {
    volumes.fail_if_own(e)
    logging.warn("can't count a disk's strays", [("disk", "{disk}"), ("why", "{e}")])
    return none
  }

  if not volumes.has_same_folder(disk, mount) { return none }  // It may have missed some.
  for name, size in sizes {
    log_stray(disk, name, size)
    if not tasks.yield_now() { return none }
  }

  tally = Tally { count: sizes.size, bytes: sizes.values().sum() }
  Counts.put(disk, Count { mount, sizes, bytes: tally.bytes })
  tally
}

fn is_listed(state: State, disk: Str, name: Str) -> Bool {
  file_id = name.strip_suffix(volumes.spare_suffix) else return state.copies.has((name, disk))
  state.copies.get((file_id, disk)) is some(stored) and stored.spare is not :unused
}

// `bytes` is the sum of the `sizes`.
data Count { mount: Mount, sizes: Map<Text, Size>, bytes: Size }

locked port Counts = CountsByDisk {
  put,
  forget_disk,
  forget_file,
  set_offered,
  offered_on,
  set_coming,
  coming_to,
  add_coming,
  tally_of,
  bytes_on,
  holders_of,
}

default Counts = CountsByDisk {}

// `offered` has the last stray on each disk that a scrub set about taking, and `coming` the name
// and size of a leftover that's about to become one.
type CountsByDisk {
  by_disk: Map<Text, Count> = Map(),
  offered: Map<Text, Text> = Map(),
  coming: Map<Text, (Text, Size)> = Map(),
}

fn CountsByDisk.put(edit self, disk: Str, take found: Count) { @by_disk[disk] = found }

fn CountsByDisk.forget_disk(edit self, disk: Str) { @by_disk.swap_remove(disk) }

fn CountsByDisk.forget_file(edit self, disk: Str, name: Str) {
  if @coming_to(disk) == name { @coming.swap_remove(disk) }
  edit found = @by_disk.get(disk) else return
  if found.sizes.swap_remove(name) is some(size) { found.bytes -= size }
}

fn CountsByDisk.set_offered(edit self, disk: Str, name: Str) { @offered[disk] = name }

fn CountsByDisk.offered_on(self, disk: Str) -> Text? { @offered.get(disk) }

fn CountsByDisk.set_coming(edit self, disk: Str, name: Str, size: Size) {
  @coming[disk] = (name, size)
}

fn CountsByDisk.coming_to(self, disk: Str) -> Text? { @coming.get(disk)?.0 }

// Returns its size, unless another task has got here first.
fn CountsByDisk.add_coming(edit self, disk: Str, name: Str) -> Size? {
  (coming, size) = try @coming.get(disk)
  if coming != name { return none }
  @forget_file(disk, name)
  if edit @by_disk.get(disk) is some(found) {
    found.sizes[name] = size
    found.bytes += size
  }

  size
}

fn CountsByDisk.tally_of(self, disk: Str, mount: Mount) -> Tally? {
  found = try @by_disk.get(disk)
  if found.mount == mount { Tally { count: found.sizes.size, bytes: found.bytes } } else { none }
}

fn CountsByDisk.bytes_on(self, disk: Str) -> Size { @by_disk.get(disk)?.bytes else 0 }

fn CountsByDisk.holders_of(self, name: Str) -> List<Text> {
  @by_disk.filter_map((disk, found) => if found.sizes.has(name) { copy disk } else { none })
}
