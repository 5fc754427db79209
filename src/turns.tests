import tasks

// Holds the file's turn for a second, and returns whether it got it.
fn hold(file_id: Str) -> Bool {
  try_take(file_id, turn => tasks.sleep(1s) is :woke and turn.file_id == file_id) == true
}

test "one task at a time has a file's turn, and other files don't wait for it" {
  held = simulate(only: [], () => tasks.map(["f", "f", "f", "g"], id => hold(id)))
  expect held[..3].count(has_held => has_held) == 1 and held[3]
  expect hold("f")
}
