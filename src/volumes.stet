// The bytes on the disks. The disk "a1" keeps its copies in DISKS/a1/copies-of-a1.
//
// That folder is made only when the disk is declared. So it's missing if the disk is unmounted or
// another has been mounted in its place, and nothing is then written to the wrong drive.
import cores
import error
import file_details
import io
import sha256
import system
import tasks
import unix { FileInfo }
import ./options
import ./turns { Turn }

const folder_prefix = "copies-of-"

fn directory_of(disk: Str) -> Path { "{options.current().disks_folder}/{disk}" }

fn folder_of(disk: Str) -> Path {
  folder_name = "{folder_prefix}{disk}"
  "{directory_of(disk)}/{folder_name}"
}

fn path_of(disk: Str, name: Str) -> Path { "{folder_of(disk)}/{name}" }

// A copy's own place is under its file's id. One that's to replace it on the same disk is written
// to a spare place beside it.
pub type Place = own | spare

pub const spare_suffix = ".new"

pub fn name_at(file_id: Str, place: Place) -> Text {
  match place {
    :own => file_id
    :spare => "{file_id}{spare_suffix}"
  }
}

// ## Failures

// What a failed call can be put down to.
// - `server`: its own shortage or stopping. That says nothing of the disk, so a look gets 503.
// - `busy_disk`: the disk can't serve the call for now. It's passed over like any that fails, since
//   another may do, but that says nothing of a copy's bytes, so none is marked.
// - `disk_or_copy`: anything else. Only this can have a copy marked.
pub type Blame = server | busy_disk | disk_or_copy

pub fn blame_for(failure: io.Error) -> Blame {
  if failure.reason is :too_many | :canceled { return :server }
  if failure.reason.is_transient() { :busy_disk } else { :disk_or_copy }
}

pub fn fail_if_own(failure: io.Error) {
  if blame_for(failure) is :server {
    fail error.unavailable("the server can't look at a disk just now")
  }
}

// ## Disks

// Makes a new disk's folder. It refuses a directory that's already another disk, since one drive
// could then pass for two enclosures, and one with old copies, whose bytes nothing would count.
pub fn prepare(disk: Str) {
  directory = directory_of(disk)
  if not is_folder(directory) {
    fail error.conflict("DISKS has no directory of that name", code: "no_directory")
  }

  _lock = io.lock("{directory}/", 10s)
  for name in io.list_names(directory) {
    owner = name.strip_prefix(folder_prefix) else continue
    if owner != disk or not io.list_names(folder_of(disk)).is_empty() {
      fail error.conflict("that directory is in use by another disk", code: "directory_in_use")
    }
  }

  io.make_folders(folder_of(disk))
}

// If it's the same as before, the disk has stayed in place, whatever was written to its folder. If
// not, the disk may have been away, or something may just have made a file beside its folder.
pub type Mount { device: Int, inode: Int, directory_changed: system.FileTime }

// Whether a disk is there. It's online if its folder is found, and offline otherwise. One that's
// unreachable may still be in place, but the look for its folder failed, as after a hardware fault.
pub type Presence = online(Mount) | absent | unreachable

pub fn Presence.is_online(self) -> Bool { self is :online(_) }

// Fails, as do the functions below that ask whether a disk is there, if the server can't look.
pub fn look_for(disk: Str) -> Presence {
  {
    folder = io.stat(folder_of(disk)) else return :absent
    if folder.kind is not :folder { return :absent }
    directory = file_details.metadata(directory_of(disk), follow: true) else return :absent
    :online(Mount {
      device: folder.device,
      inode: folder.inode,
      directory_changed: directory.changed,
    })
  } catch failure {
    fail_if_own(failure)
    :unreachable
  }
}

// Whether the disk has the folder that it had then, though it may have been away meanwhile.
pub fn has_same_folder(disk: Str, then: Mount) -> Bool {
  look_for(disk) is :online(now) and now.device == then.device and now.inode == then.inode
}

pub fn is_online(disk: Str) -> Bool { look_for(disk).is_online() }

pub fn offline_among(disks: [Text]) -> List<Text> { disks.filter(disk => not is_online(disk)) }

// The size of each file in a disk's folder, at any depth, by its path from there. It holds the
// folder open, so it misses nothing if that's renamed meanwhile.
pub fn sizes_on(disk: Str, except: fn(Str) -> Bool) -> Map<Text, Size> {
  folder = io.Folder.open_to_read(folder_of(disk))
  var sizes = Map<Text, Size>()
  for entry in entries_of(folder) {
    name = entry.text()
    if not tasks.yield_now() { fail folder.error(name, :canceled) }

    // A folder may have taken the place of a file that's to be left out.
    is_left_out = except(name)
    if is_left_out and entry.kind is :file { continue }

    stat = folder.stat(name) else continue  // It has just been erased.
    if stat.kind is :folder {
      for below in folder.walk(name, enter: _ => true) {
        if below.stat.kind is not :folder { sizes["{name}/{below.name}"] = Size(below.stat.size) }
      }
    } else if not is_left_out {
      sizes[name] = Size(stat.size)
    }
  }

  sizes
}

// std's listings lack the kinds or look up each name, and sort them all without giving way.
fn entries_of(folder: io.Folder) -> List<unix.Entry> {
  var entries = List<unix.Entry>()
  while tasks.yield_now() {
    match FileInfo.read_names(folder.handle, entries.is_empty()) {
      :ok(batch) => if batch.is_empty() { return entries } else { entries += batch }
      :failed(reason) => fail folder.error("", reason)
    }
  }

  fail folder.error("", :canceled)
}

fn is_folder(path: Path) -> Bool { io.stat(path)?.kind == :folder }

// ## Writing a copy

// A copy that's being written. `room` is what's left of the bytes that were reserved for it. It
// holds the file's turn, so it can't be used once that has ended.
pub type Writer { turn: Turn, disk: Text, place: Place, file: io.File, path: Path, room: Size }

pub fn create(turn: Turn, disk: Str, reserved: Size, place: Place) -> Writer {
  claim never uses files except [io.create_new]
  claim if succeeds {
    result.room == reserved
      and result.disk == disk
      and result.place == place
      and result.turn.file_id == turn.file_id
  }

  // It's a new file, so two writers can't share a reservation, and no old copy is overwritten.
  claim if succeeds {
    path_of(disk, name_at(turn.file_id, place)) returned result.path
      and io.create_new(result.path, _) returned _
  }

  path = path_of(disk, name_at(turn.file_id, place))
  Writer { turn, disk, place, file: io.create_new(path, replacing: none), path, room: reserved }
}

pub fn Writer.add(edit self, chunk: [u8]) {
  claim never uses files except [io.File.add]

  // Whatever the source sends, a copy never outgrows its reservation.
  claim before io.File.add(_, bytes) { bytes == chunk and chunk.size <= old @room }
  claim io.File.add.calls.size <= 1
  claim if succeeds { io.File.add returned _ }
  claim if io.File.add called { @room == old @room - chunk.size } else { @room == old @room }

  if chunk.size > @room { fail @file.error(:too_large) }
  @room -= chunk.size
  @file.add(chunk)
}

// What a new copy or a stray was found to hold, once it was safely on its disk. Only `finish` makes
// one.
pub check ReadBack {
  pub readonly disk: Text,
  pub readonly file_id: Text,
  pub readonly place: Place,
  pub readonly size: Size,
  pub readonly sha256: Digest,
}

// Makes the copy and its name survive a power failure, and then reads it back. It uses up the
// writer, so nothing can be added afterward.
pub fn Writer.finish(take self) -> ReadBack {
  claim never uses files except [files.read, io.File.sync, io.sync_parent]
  claim before io.open(path) {
    path == @path and io.File.sync(@file) returned _ and io.sync_parent(@path) returned _
  }

  claim if succeeds {
    result.disk == @disk
      and result.place == @place
      and result.file_id == @turn.file_id
      and any examine_path(_) returned found {
        found.size == result.size and found.sha256 == result.sha256
      }
  }

  @file.sync()
  io.sync_parent(@path)
  found = examine_path(@path)
  ReadBack {
    disk: @disk,
    file_id: @turn.file_id,
    place: @place,
    size: found.size,
    sha256: found.sha256,
  }
}

// `check_room` is called before each write, and fails to stop it.
pub fn copy_between(
  turn: Turn,
  source: Str,
  target: Str,
  size: Size,
  place: Place,
  check_room: fn() fails error.Error,
) -> ReadBack {
  original = open_copy(source, turn.file_id, size)
  var writer = create(turn, target, size, place), at: Size = 0
  while original.next_at(edit at) is some(chunk) {
    check_room()
    writer.add(chunk)
  }

  writer.finish()
}

// Evidence that a new copy has taken the place of an old one. Only `replace` makes one.
pub check Replaced { pub readonly disk: Text, pub readonly file_id: Text }

// Renames a spare copy over the old one, so that a crash leaves one or the other there, whole.
pub fn replace(turn: Turn, found: ReadBack) -> Replaced {
  require found.file_id == turn.file_id and found.place is :spare
  claim never uses files except [
    files.read,
    io.Folder.open_to_edit,
    io.Folder.remove_folder_if_empty,
    io.Folder.rename,
  ]
  claim before io.Folder.open_to_edit(path) { folder_of(found.disk) returned path }
  claim before io.Folder.rename(_, from, to, is_durable, _) {
    from == name_at(turn.file_id, :spare) and to == turn.file_id and is_durable
  }

  claim if succeeds {
    io.Folder.rename returned _ and result.disk == found.disk and result.file_id == turn.file_id
  }

  // This removes the old copy's bytes, so it takes the same care as `erase`.
  (path, file_id) = (folder_of(found.disk), turn.file_id)
  tasks.uncanceled(forever, () => cores.without_blocking(() => {
    folder = io.Folder.open_to_edit(path)
    if folder.stat(file_id)?.kind == :folder { _ = folder.remove_folder_if_empty(file_id) }
    folder.rename(name_at(file_id, :spare), file_id)
  }))

  Replaced { disk: found.disk, file_id }
}

// ## Reading one

// Fails if the copy is missing or has the wrong size.
pub fn open_copy(disk: Str, file_id: Str, size: Size) -> io.File {
  claim never uses files except [io.open, io.File.size]
  claim before io.open(path) { path_of(disk, file_id) returned path }

  file = io.open(path_of(disk, file_id))
  if file.size() != size { fail file.error(:changed) }
  file
}

// Whether a copy can't be read to its end even with its folder held open, which no renaming of the
// folder or its directory can cause.
pub fn fails_in_place(disk: Str, file_id: Str) -> Bool {
  folder = io.Folder.open_to_read(folder_of(disk)) catch e { return e.reason is :denied }
  folder.open(file_id).read_with(_ => {}) catch e { return blame_for(e) is :disk_or_copy }
  false
}

// How many bytes are in a copy's place. It's none if there's no file there that can be measured.
pub fn size_of(disk: Str, file_id: Str) -> Size? {
  stat = try (io.stat(path_of(disk, file_id)) catch _ { none })
  if stat.kind is :file { Size(stat.size) } else { none }
}

pub type Digest = [u8; 32]

// Passes each chunk of an open copy to `add`, and fails at the end unless they had this hash.
pub fn read_checked<E>(file: io.File, expected: Digest, add: fn([u8]) fails E | io.Error)
    fails E | io.Error {
  claim if succeeds { last io.File.next_at returned none }

  var hash = sha256.Sha256.new(), at: Size = 0
  while file.next_at(edit at) is some(chunk) {
    hash.add(chunk)
    add(chunk)
  }

  if hash.digest() != expected { fail file.error(:changed) }
}

// Makes the stray with this file's id survive a power failure, since it may have been put there by
// hand, and reads it through. Fails if it has another size, or changes or goes away meanwhile.
// A link is refused, since its bytes could be another disk's.
pub fn read_stray(turn: Turn, disk: Str, size: Size) -> ReadBack {
  claim never uses files except [files.read, Writer.finish]
  claim before io.open(path) { path_of(disk, turn.file_id) returned path }
  claim if succeeds { result.disk == disk and result.file_id == turn.file_id }

  path = path_of(disk, turn.file_id)
  stat = io.stat_no_follow(path) else fail io.error(path, :missing)
  if stat.kind is not :file or stat.size != size { fail io.error(path, :changed) }

  // It's finished like a new copy, by a writer that can add nothing.
  found = Writer { turn, disk, place: :own, file: io.open(path), path, room: 0 }.finish()
  if io.stat_no_follow(path) != stat { fail io.error(path, :changed) }
  found
}

data Contents { size: Size, sha256: Digest }

fn examine_path(path: Path) -> Contents {
  claim if succeeds {
    io.open(path) returned _ and last io.File.next_at returned none
  }

  file = io.open(path)
  var hash = sha256.Sha256.new(), size: Size = 0
  while file.next_at(edit size) is some(chunk) { hash.add(chunk) }
  Contents { size, sha256: hash.digest() }
}

// ## Erasing one

// Evidence that a copy's bytes have left its disk. Only `erase` makes one.
pub check Erased { pub readonly disk: Text, pub readonly file_id: Text, pub readonly place: Place }

// Whether anything but a folder has this copy's name.
pub fn has_file(disk: Str, file_id: Str, place: Place) -> Bool {
  io.stat_no_follow(path_of(disk, name_at(file_id, place))) is some(stat)
    and stat.kind is not :folder
}

// Whether there's a file of this size in that place. It fails if the disk is offline, even for a
// moment, so that a copy is never taken to be missing for that.
pub fn has_size(disk: Str, file_id: Str, place: Place, size: Size) -> Bool {
  stat = io.Folder.open_to_read(folder_of(disk)).stat(name_at(file_id, place)) else return false
  stat.kind is :file and stat.size == size
}

// Fails if the disk is offline, since the copy would come back with it.
pub fn erase(turn: Turn, disk: Str, place: Place) -> Erased {
  claim never uses files except [io.Folder.open_to_edit, io.Folder.remove]
  claim before io.Folder.open_to_edit(path) { folder_of(disk) returned path }
  claim before io.Folder.remove(_, name, is_durable) {
    name == name_at(turn.file_id, place) and is_durable
  }

  claim if succeeds {
    io.Folder.remove returned _
      and result.disk == disk
      and result.file_id == turn.file_id
      and result.place == place
  }

  // Removing gigabytes takes long enough to stall other requests. It isn't abandoned at a cancel,
  // since it might then land on a later copy of the same file.
  (folder, name) = (folder_of(disk), name_at(turn.file_id, place))
  tasks.uncanceled(
    forever,
    () => cores.without_blocking(() => io.Folder.open_to_edit(folder).remove(name)),
  )
  Erased { disk, file_id: turn.file_id, place }
}
