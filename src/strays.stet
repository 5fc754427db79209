// Counts the strays: the files in a disk's folder that the records don't list for that disk, as
// after an older backup of them is restored. No count is saved, so each start makes new ones.
import error
import logging
import tasks
import server/slots
import ./state { State, database }
import ./volumes { Erased, Mount, Presence }

pub data Tally { count: Size = 0, bytes: Size = 0 }

// What a look at a disk found. Its `strays` are none if it's offline, or if its folder couldn't be
// read through.
pub data Census { presence: Presence, strays: Tally? = none }

// Counts a disk's strays first, unless that's been done since it came online. A count doesn't see
// what's put there later, so `recount_if_none` has one that found no strays made again.
pub fn look_at(disk: Str, recount_if_none: Bool = false) -> Census {
  first = look_without_counting(disk)
  if not first.needs_count(recount_if_none) { return first }

  // Whoever else needs the count waits for it, and doesn't make another.
  in_counting_slot(disk, () => {
    latest = look_without_counting(disk)
    if latest.needs_count(recount_if_none) {
      Census { ..latest, strays: count(disk) }
    } else {
      latest
    }
  }) else Census { presence: first.presence }
}

fn Census.needs_count(self, recount_if_none: Bool) -> Bool {
  @presence.is_online() and (@strays is none or (recount_if_none and @strays?.count == 0))
}

// Counts the strays of each disk that needs it, as all do after a start.
pub fn count_where_needed() {
  for disk in database.state().disk_names() { _ = look_at(disk) }
}

// Returns none if the task is canceled first.
fn in_counting_slot<R>(disk: Str, work: fn() -> R fails error.Error) -> R? fails error.Error {
  slots.run_when_free("strays of {disk}", () => 1, forever, work)
}

// Fails if strays that were found after a copy was begun have taken its room.
pub fn check_room(disk: Str) {
  state = database.state()
  stored = state.disks.get(disk) else panic("disks are never removed")
  stray_bytes = last_count(state, disk)?.tally.bytes else 0
  if stored.used + stray_bytes + state.excess_on(disk) > stored.capacity {
    fail error.new(507, "a disk turned out to have too little room", code: "no_room")
  }
}

// Stops counting what's been erased, if it was a stray.
pub fn forget(erased: Erased) {
  Counts.forget_file(erased.disk, volumes.name_at(erased.file_id, erased.place))
}

// The disks whose last count has a stray with exactly this name. It doesn't look at them.
pub fn holders_of(file_id: Str) -> List<Text> { Counts.holders_of(file_id) }

fn log_stray(disk: Str, name: Str, size: Size) {
  logging.warn("found a stray", [("disk", "{disk}"), ("file", "{name}"), ("bytes", "{size}")])
}

fn look_without_counting(disk: Str) -> Census {
  presence = volumes.look_for(disk)
  :online(mount) = presence else {
    Counts.forget_disk(disk)
    return Census { presence }
  }

  last = last_count(database.state(), disk)
  Census { presence, strays: if last?.mount == mount { last?.tally } else { none } }
}

// Returns none if the folder can't be read through.
fn count(disk: Str) -> Tally? {
  :online(mount) = volumes.look_for(disk) else return none

  // A copy's row is saved before its first byte and outlasts its last. So the records are asked
  // about each name after it's been listed, and before it's measured.
  sizes = volumes.sizes_on(disk, except: name => is_listed(database.state(), disk, name)) catch e {
    volumes.fail_if_own(e)
    logging.warn("can't count a disk's strays", [("disk", "{disk}"), ("why", "{e}")])
    return none
  }

  if not volumes.has_same_folder(disk, mount) { return none }  // It may have missed some.
  for name, size in sizes {
    log_stray(disk, name, size)
    if not tasks.yield_now() { return none }
  }

  tally = Tally { count: sizes.size, bytes: sizes.values().sum() }
  Counts.put(disk, Count { mount, sizes, bytes: tally.bytes })
  tally
}

fn is_listed(state: State, disk: Str, name: Str) -> Bool {
  file_id = name.strip_suffix(volumes.spare_suffix) else return state.copies.has((name, disk))
  state.copies.get((file_id, disk)) is some(stored) and stored.spare is not :unused
}

// ## Changes to a count
//
// A stray comes or goes by a change to the records, which another task may see before the one that
// saved it hears back. So the count is told first, and follows once the records show the change.
// That way a stray's bytes are never left out, nor counted twice.

type ChangeKind = taken | set_aside

data Change { kind: ChangeKind, name: Text, size: Size }

fn Change.is_shown_by(self, state: State, disk: Str) -> Bool {
  match @kind {
    :taken => state.counts_on(@name, disk)
    :set_aside => not is_listed(state, disk, @name)
  }
}

// Runs `save`, which may make this stray its file's copy.
pub fn while_taking<R: Owned>(
  disk: Str,
  file_id: Str,
  size: Size,
  save: fn() -> R fails error.Error,
) -> R fails error.Error {
  while_saving(disk, Change { kind: :taken, name: file_id, size }, save)
}

// Runs `save`, which may drop this name from the disk's records, and so make it a stray. No count
// runs meanwhile, since one could miss it.
pub fn while_setting_aside(disk: Str, name: Str, size: Size, save: fn() fails error.Error) {
  _ = in_counting_slot(
    disk,
    () => while_saving(disk, Change { kind: :set_aside, name, size }, save),
  )
}

fn while_saving<R>(disk: Str, change: Change, save: fn() -> R fails error.Error) -> R
    fails error.Error {
  catch_up(database.state(), disk)  // This change takes the place of the last of its kind.
  Counts.await_change(disk, change)
  saved = save()
  catch_up(database.state(), disk)
  saved
}

// This is the only way to read a disk's tally, so that it's never behind these records.
fn last_count(state: State, disk: Str) -> Summary? {
  catch_up(state, disk)
  Counts.summary_of(disk)
}

fn catch_up(state: State, disk: Str) {
  for kind in ChangeKind.all {
    change = Counts.awaited(disk, kind) else continue
    if change.is_shown_by(state, disk) and Counts.apply(disk, change) {
      log_stray(disk, change.name, change.size)
    }
  }
}

// ## The counts

// `bytes` is the sum of the `sizes`.
data Count { mount: Mount, sizes: Map<Text, Size>, bytes: Size }

data Summary { mount: Mount, tally: Tally }

locked port Counts = CountsByDisk {
  put,
  forget_disk,
  forget_file,
  await_change,
  awaited,
  apply,
  summary_of,
  holders_of,
}

default Counts = CountsByDisk {}

// A disk awaits one change of each kind at most, since there's one scrub, and one counting slot.
type CountsByDisk {
  by_disk: Map<Text, Count> = Map(),
  changes: Map<(Text, ChangeKind), Change> = Map(),
}

fn CountsByDisk.put(edit self, disk: Str, take found: Count) { @by_disk[disk] = found }

fn CountsByDisk.forget_disk(edit self, disk: Str) { @by_disk.swap_remove(disk) }

// A file that has gone is no longer about to be set aside, either.
fn CountsByDisk.forget_file(edit self, disk: Str, name: Str) {
  if @awaited(disk, :set_aside)?.name == name { @changes.swap_remove((disk, :set_aside)) }
  edit found = @by_disk.get(disk) else return
  if found.sizes.swap_remove(name) is some(size) { found.bytes -= size }
}

fn CountsByDisk.await_change(edit self, disk: Str, change: Change) {
  @changes[(disk, change.kind)] = change
}

fn CountsByDisk.awaited(self, disk: Str, kind: ChangeKind) -> Change? { @changes.get((disk, kind)) }

// Returns true if that adds a stray, which it does for only one of the tasks that race to.
// A taking goes on being awaited, since a count that was under way may yet put the stray back.
fn CountsByDisk.apply(edit self, disk: Str, change: Change) -> Bool {
  is_new = change.kind is :set_aside
  if is_new and @awaited(disk, :set_aside) != change { return false }
  @forget_file(disk, change.name)
  if is_new and edit @by_disk.get(disk) is some(found) {
    found.sizes[change.name] = change.size
    found.bytes += change.size
  }

  is_new
}

fn CountsByDisk.summary_of(self, disk: Str) -> Summary? {
  found = try @by_disk.get(disk)
  Summary { mount: found.mount, tally: Tally { count: found.sizes.size, bytes: found.bytes } }
}

fn CountsByDisk.holders_of(self, name: Str) -> List<Text> {
  @by_disk.filter_map((disk, found) => if found.sizes.has(name) { copy disk } else { none })
}
