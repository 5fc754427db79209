// Lets one task at a time write or erase a file's copies.
import server/slots

const one_at_a_time = slots.Limit { name: "file", max_per_key: 1 }

// Evidence that no other task is working on this file. Only `try_take` makes one. A check isn't
// Owned, so neither it nor anything that holds it can be returned from the turn or kept for later.
pub check Turn { pub readonly file_id: Text }

// Runs `work` in the file's turn. Returns none at once if another task has it.
pub fn try_take<R: Owned, E>(file_id: Str, work: fn(Turn) -> R fails E) -> R? fails E {
  // The library lets in as many as it's asked to, so this says that it's one for each file.
  claim before slots.try_run(limit, key, _) { limit.max_per_key == 1 and key == file_id }

  slots.try_run(one_at_a_time, file_id, () => work(Turn { file_id }))
}
