// Where the tests find a disk's copies, and helpers for those that work on them without a server.
import io
import ./turns { Turn }
import ./volumes { Place, ReadBack }

// This spells out the layout again, so that a slip in volumes.stet can't change the tests too.
pub fn copies_folder(disk: Str) -> Path { "disks/{disk}/copies-of-{disk}" }

// Where a scene keeps that folder while its disk is unmounted.
pub fn unmounted_folder(disk: Str) -> Path { "disks/unmounted-{disk}" }

// A scene's steps, such as `write_file`, take a path as text, in which `name` may have slashes.
pub fn copy_path(disk: Str, name: Str) -> Text { "{copies_folder(disk)}/{name}" }

// The same for io's calls, which take a Path.
pub fn io_path(disk: Str, name: Str) -> Path { "{copies_folder(disk)}/{name}" }

pub fn change_byte(disk: Str, id: Str, at: Size) {
  io.open_to_write(io_path(disk, id)).write_at(at, "?")
}

pub fn in_turn<E>(file_id: Str, work: fn(Turn) fails E) fails E {
  has_run = turns.try_take(file_id, turn => {
    work(turn)
    true
  })

  expect has_run == true
}

pub fn write_copy(turn: Turn, disk: Str, contents: Str, place: Place = :own) -> ReadBack {
  io.make_folders(copies_folder(disk))
  var writer = volumes.create(turn, disk, contents.size, place)
  writer.add(contents)
  writer.finish()
}
