// Helpers for the tests that work on copies without a server.
import ./turns { Turn }

pub fn in_turn<E>(file_id: Str, work: fn(Turn) fails E) fails E {
  has_run = turns.try_take(file_id, turn => {
    work(turn)
    true
  })

  expect has_run == true
}
