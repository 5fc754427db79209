import io
import random
import server/scenarios { becomes_true, kill, start, wait, write_file }
import ./helpers { copy_path, io_path }
import ./scenes {
  bytes_on, disks_with, is_accounted_for, mount, send_file, sign_up, unmount, with_disks,
  with_server,
}

with scenarios

test "the room of an upload that a crash cut off comes back, once its disk is online" {
  with_server(() => {
    olga = with_disks([("a1", 1_000), ("b1", 1_000)])
    ann = sign_up("ann").with_slow_body(10s)
    _ = tasks.all(
      () => send_file(ann, "x", "x".repeat(1_000)),
      () => {
        wait(5s)
        kill()
      },
    )
    expect bytes_on("a1") > 0

    unmount("b1")
    start([])
    wait(30s)
    listed = olga.get("/disks")
    expect listed.int_at("disks.0.used") == 0 and listed.int_at("disks.1.used") == 1_000

    mount("b1")
    expect becomes_true(15s, () => bytes_on("b1") == 0 and is_accounted_for(olga))
  })
}

// Deletes files of one byte while a1 is offline, and returns its use a minute after it's back.
// `are_jammed` says which of its copies can't be erased, in the order of their ids.
fn use_after_sweeping(are_jammed: [Bool]) -> Int {
  olga = with_disks([("a1", 100), ("b1", 100)])
  ann = sign_up("ann")
  ids = List.filled_by(are_jammed.size, i => send_file(ann, "{i}", "x").text_at("id")).sorted()
  for i, id in ids {
    if not are_jammed[i] { continue }
    io.remove(io_path("a1", id))
    write_file("{copy_path("a1", id)}/in-the-way", "")
  }

  unmount("a1")
  for id in ids { expect ann.delete("/files/{id}").status() == 204 }
  mount("a1")
  wait(1m)
  olga.get("/disks").int_at("disks.0.used")
}

test "ten copies that can't be erased don't keep the next from being swept" {
  with_server(() => {
    expect use_after_sweeping(List.filled(10, true) + [false]) == 10
  })
}

test "whichever copies can't be erased, the room of all the others comes back" (seed: u64) {
  set_time_limit(5m)
  var rng = random.new(seed)
  are_jammed = List.filled_by(32, _ => rng.below(2) == 0)
  with_server(() => {
    expect use_after_sweeping(are_jammed) == are_jammed.count(is_jammed => is_jammed)
  })
}

test "a slow upload isn't swept away" {
  with_server(() => {
    _ = with_disks([("a1", 100), ("b1", 100)])
    id = send_file(sign_up("ann").with_slow_body(35s), "x", "slowly does it").text_at("id")
    expect disks_with(id, "slowly does it") == ["a1", "b1"]
  })
}

test "whatever fails, an acknowledged upload is kept, and no room is lost or overfilled" {
  with_server(() => {
    olga = with_disks([("a1", 8), ("b1", 8)])
    ann = sign_up("ann")
    replies = simulate(() => tasks.map_index(3, i => send_file(ann, "{i}", "1234")))
    expect bytes_on("a1") <= 8 and bytes_on("b1") <= 8

    wait(15s)
    for reply in replies {
      if reply.end is :status(201) {
        expect disks_with(reply.text_at("id"), "1234") == ["a1", "b1"]
      }
    }

    // Two of the three fit, whether they were stored at the first try or at this one.
    stored = [0, 1, 2].count(i => send_file(ann, "{i}", "1234").status() is 201 | 409)
    expect stored == 2 and bytes_on("a1") == 8 and is_accounted_for(olga)
  })
}
