// Helpers for the tests that work on copies without a server.
import io
import ./turns { Turn }
import ./volumes { Place, ReadBack }

pub fn in_turn<E>(file_id: Str, work: fn(Turn) fails E) fails E {
  has_run = turns.try_take(file_id, turn => {
    work(turn)
    true
  })

  expect has_run == true
}

pub fn write_copy(turn: Turn, disk: Str, contents: Str, place: Place = :own) -> ReadBack {
  folder = "copies-of-{disk}"
  io.make_folders("disks/{disk}/{folder}")
  var writer = volumes.create(turn, disk, contents.size, place)
  writer.add(contents)
  writer.finish()
}
