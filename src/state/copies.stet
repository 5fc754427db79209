// The copies on each disk, from the reserving of their room until it's given back.
part of state

pub data CopyIndexes { disk_and_stage: store.Index<(Text, Text)>, excess: store.Index<Text> }

pub CopyIndexes is store.Indexes<(Text, Text), StoredCopy> {
  fn add_keys(edit self, _key: (Text, Text), stored: StoredCopy) {
    @disk_and_stage.add((stored.disk, stored.stage.kind().name))
    if stored.spare is not :unused { @disk_and_stage.add((stored.disk, stored.spare.name)) }
    if stored.excess > 0 { @excess.add_amount(stored.disk, stored.excess) }
  }
}

// Its keys are a file's id and a disk's name.
pub type Copies = store.Table<(Text, Text), StoredCopy, store.InMemory, CopyIndexes>

pub fn State.edition_of(self, id: Str, home: Str) -> Int {
  @copies.get((id, home))?.edition else panic("each of a file's homes has a copy")
}

// Whether this edition of a copy has been neither moved, replaced nor deleted.
pub fn State.is_current(self, id: Str, disk: Str, edition: Int) -> Bool {
  @counts_on(id, disk) and @edition_of(id, disk) == edition
}

pub fn State.counts_on(self, id: Str, disk: Str) -> Bool {
  @files.get(id)?.homes.has(disk) else false
}

// The ids of the files that have a copy, or a spare, at this stage on this disk.
pub fn State.files_at(self, disk: Str, stage: StageKind) -> List<Text> {
  @copies.all_with_key(it => it.disk_and_stage, (disk, stage.name)).map(row => copy row.key().0)
}

pub fn State.count_at(self, disk: Str, stage: StageKind) -> Int {
  @copies.count_by(it => it.disk_and_stage, (disk, stage.name))
}

// The bytes that this disk's damaged copies have beyond their files' sizes.
pub fn State.excess_on(self, disk: Str) -> Size { @copies.sum_by(it => it.excess, disk) }

// ## Reserving room

// Room for an incoming copy, which counts once its change is saved. Only this module makes one.
pub type Reservation {
  pub readonly file_id: Text,
  pub readonly disk: Text,
  pub readonly size: Size,
  pub readonly place: Place,
}

spec fn State.has_reserved(self, room: Reservation) -> Bool {
  @copies.row((room.file_id, room.disk)) is some(stored)
    and (if room.place is :own { stored.stage is :incoming } else { stored.spare is :incoming })
    and stored.size == room.size
}

// Returns none, and changes nothing, if the disk is retiring, isn't usable, hasn't the room,
// or still has another copy of this file.
pub fn State.reserve(
  edit self,
  file_id: Str,
  disk_name: Str,
  size: Size,
  survey: Survey,
) -> Reservation? {
  claim (result is not none)
    == ((old @disks).row(disk_name) is some(disk)
      and not disk.is_retiring
      and survey.unrecorded_by_disk.get(disk_name) is some(unrecorded)
      and disk.used + unrecorded + size <= disk.capacity
      and (old @copies).row((file_id, disk_name)) is none)
  claim if result is some(room) {
    room == Reservation { file_id, disk: disk_name, size, place: :own } and @has_reserved(room)
  }

  if @copies.has((file_id, disk_name)) or not @take_room(disk_name, size, survey) { return none }
  @copies.insert((file_id, disk_name), StoredCopy(disk_name, size))
  Reservation { file_id, disk: disk_name, size, place: :own }
}

// The same for a new copy beside a kept one, which is to replace it.
fn State.reserve_spare(edit self, file_id: Str, disk_name: Str, survey: Survey) -> Reservation? {
  claim if result is some(room) {
    room.file_id == file_id
      and room.disk == disk_name
      and room.place is :spare
      and @has_reserved(room)
      and (old @disks).row(disk_name) is some(disk)
      and survey.unrecorded_by_disk.get(disk_name) is some(unrecorded)
      and disk.used + unrecorded + room.size <= disk.capacity
  }

  var stored = @copies.get((file_id, disk_name)) else panic("each of a file's homes has a copy")
  if stored.disk != disk_name { panic("a copy's row names the disk in its key") }
  if stored.spare is not :unused or not @take_room(disk_name, stored.size, survey) { return none }
  stored.reserve_spare()
  @copies.put((file_id, disk_name), stored)
  Reservation { file_id, disk: disk_name, size: stored.size, place: :spare }
}

fn State.take_room(edit self, disk_name: Str, size: Size, survey: Survey) -> Bool {
  var disk = @disks.get(disk_name) else panic("disks are never removed")
  unrecorded = survey.unrecorded_on(disk_name) else return false
  if disk.is_retiring or size > disk.capacity - disk.used - unrecorded { return false }

  disk.used += size
  @disks.put(disk_name, disk)
  true
}

// Reserves room for each copy of a new file, on usable disks.
pub fn State.reserve_upload(
  edit self,
  id: Str,
  size: Size,
  wanted: Size,
  survey: Survey,
) -> List<Reservation> {
  claim if succeeds {
    result.size == wanted and every room in result {
      room.file_id == id and room.size == size and room.place is :own and @has_reserved(room)
    }
  }

  chosen = placement.choose(placement.rank(id, @candidates(survey)), size, wanted)
  if chosen.size < wanted {
    fail error.new(507, "too few enclosures have room for this file", code: "no_room")
  }

  var rooms = List<Reservation>()
  for disk in chosen {
    rooms.push(@reserve(id, disk.name, size, survey) else panic("a chosen disk has room"))
  }

  rooms
}

// ## Giving room back

// A place whose bytes have been given up. They're waiting to be erased, or else to become a stray
// if they may be their file's last.
pub data Leftover { disk: Text, place: Place }

spec fn is_outgoing(copies: Copies, file_id: Str, leftover: Leftover) -> Bool {
  copies.row((file_id, leftover.disk)) is some(stored)
    and (if leftover.place is :own { stored.stage is :outgoing } else { stored.spare is :outgoing })
}

// The disks that have a copy or a spare of this file that it doesn't count on.
pub fn State.disks_with_leftovers(self, file_id: Str) -> List<Text> {
  @copies.all().under(file_id).to_list().filter_map(((key, stored)) => {
    if stored.stage is :kept(_) and stored.spare is :unused { none } else { copy key.1 }
  })
}

// Gives up a file's incoming copies and any upload that they're for, and returns what's outgoing.
// A copy that has a spare waits until that's gone, since they share a row.
pub fn State.discard_incoming(edit self, turn: Turn) -> List<Leftover> {
  claim every leftover in result { is_outgoing(@copies, turn.file_id, leftover) }

  file_id = turn.file_id
  @uploads.remove(file_id)
  var outgoing = List<Leftover>()
  for key in @copies.all().under(file_id).keys() {
    invariant every leftover in outgoing { is_outgoing(@copies, file_id, leftover) }

    var stored = @copies.get(key) else panic("the walk has just found it")
    place: Place = if stored.spare is :unused { :own } else { :spare }
    match place {
      :own if stored.stage is :kept(_) => continue
      :own => stored.abandon(turn)
      :spare => stored.abandon_spare(turn)
    }

    @copies.put(key, stored)
    outgoing.push(Leftover { disk: key.1, place })
  }

  outgoing
}

fn State.discard_copy(edit self, file_id: Str, disk: Str) {
  was_found = @copies.update((file_id, disk), stored => stored.discard())
  if not was_found { panic("each of a file's homes has a copy") }
}

// Gives a disk back the room of an outgoing copy or spare whose bytes are gone.
pub fn State.release(edit self, erased: Erased) {
  claim @copies.differs_only_at(old @copies, (erased.file_id, erased.disk))
  claim if erased.place is :own { @copies.row((erased.file_id, erased.disk)) is none }

  @remove_leftover(erased.file_id, Leftover { disk: erased.disk, place: erased.place })
}

// Stops listing an outgoing copy or spare whose bytes stay, which makes it a stray. It does nothing
// if the file has been deleted meanwhile.
pub fn State.set_aside(edit self, turn: Turn, leftover: Leftover) {
  if @files.has(turn.file_id) { @remove_leftover(turn.file_id, leftover) }
}

fn State.remove_leftover(edit self, file_id: Str, leftover: Leftover) {
  key: (Text, Text) = (file_id, leftover.disk)
  var stored = @copies.get(key) else return  // An earlier try was saved after all.
  match leftover.place {
    :own => {
      if stored.stage is not :outgoing { panic("only an outgoing copy is dropped") }
      if stored.spare is not :unused { panic("its spare is dropped first") }
      @copies.remove(key)
    }
    :spare => {
      if stored.spare is :unused { return }
      stored.release_spare()
      if @is_unmarked(file_id, leftover.disk) { stored.set_excess(0) }  // It was replaced.
      @copies.put(key, stored)
    }
  }

  var disk = @disks.get(stored.disk) else panic("disks are never removed")
  disk.used = Size.of(disk.used - stored.size) else panic("its use includes this copy")
  @disks.put(stored.disk, disk)
}
