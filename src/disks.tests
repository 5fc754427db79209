import tasks
import server/scenarios { TestClient, anonymous, close, kill, start, wait, write_file }
import ./helpers { copy_path }
import ./scenes {
  bytes_on, declare_disk, disk_statuses, headers_of, log_in, mount, order, rest_of_download,
  send_file, sign_up, stall_download, unmount, with_disks, with_server,
}

with scenarios

test "an operator declares a disk once, and it outlasts a crash" {
  with_server(() => {
    olga = log_in("olga")
    expect declare_disk(olga, "a1", "a", 100).status() == 201
    kill()
    start([])
    expect declare_disk(olga, "a1", "b", 100).status() == 409
    expect olga.get("/disks").text_at("disks.0.enclosure") == "a"
  })
}

test "nobody else can declare a disk" {
  with_server(() => {
    expect declare_disk(sign_up("ann"), "a1", "a", 100).status() == 403
    expect declare_disk(anonymous(), "a1", "a", 100).status() == 401
  })
}

test "a disk needs plain names and a capacity" {
  with_server(() => {
    olga = log_in("olga")
    for name in ["", "..", "a/b", "A1", "a 1"] {
      expect declare_disk(olga, name, "a", 100).status() == 400
      expect declare_disk(olga, "a1", name, 100).status() == 400
    }

    for capacity in [-1, 0, (1 << 50) + 1] {
      expect declare_disk(olga, "a1", "a", capacity).status() == 400
    }
  })
}

test "a disk needs a directory that's its own" {
  with_server(() => {
    olga = log_in("olga")
    expect declare_disk(olga, "z9", "z", 100).text_at("error") == "no_directory"

    write_file("disks/a1/copies-of-b1/x", "another disk's")
    expect declare_disk(olga, "a1", "a", 100).text_at("error") == "directory_in_use"

    write_file(copy_path("a2", "x"), "another store's")
    expect declare_disk(olga, "a2", "a", 100).text_at("error") == "directory_in_use"
    expect olga.get("/disks").int_at("disks.size") == 0
  })
}

test "a disk is offline while it's unmounted" {
  with_server(() => {
    olga = log_in("olga")
    expect declare_disk(olga, "a1", "a", 100).status() == 201
    expect olga.get("/disks").json_at("disks.0.is_online") == "true"

    unmount("a1")
    expect declare_disk(olga, "a1", "a", 100).status() == 409
    expect olga.get("/disks").json_at("disks.0.is_online") == "false"

    mount("a1")
    expect olga.get("/disks").json_at("disks.0.is_online") == "true"
  })
}

test "a retired disk takes no uploads until it's reinstated" {
  with_server(() => {
    olga = with_disks([("a1", 100), ("b1", 100)])
    ann = sign_up("ann")
    expect olga.post("/disks/z9/retire", "").status() == 404
    expect olga.post("/disks/a1/retire", "").text_at("status") == "retired"
    expect send_file(ann, "x", "hello").status() == 507

    expect olga.post("/disks/a1/reinstate", "").text_at("status") == "active"
    expect send_file(ann, "x", "hello").status() == 201
    expect olga.post("/disks/a1/retire", "").text_at("status") == "draining"
  })
}

test "a capacity can't be set below what the disk holds" {
  with_server(() => {
    olga = with_disks([("a1", 100), ("b1", 100)])
    expect send_file(sign_up("ann"), "x", "hello").status() == 201
    expect olga.patch("/disks/a1", `{"capacity":4}`).text_at("error") == "too_small"
    expect olga.patch("/disks/a1", `{"capacity":5}`).text_at("enclosure") == "a"
    expect olga.get("/disks").int_at("disks.0.capacity") == 5
  })
}

test "copies count as one once their disks are found to share an enclosure" {
  with_server(() => {
    olga = with_disks([("a1", 100), ("b1", 100)])
    ann = sign_up("ann")
    id = send_file(ann, "x", "hello").text_at("id")
    (during, _) = tasks.all(
      () => send_file(ann.with_slow_body(2s), "y", "hello"),
      () => {
        wait(1s)
        expect olga.patch("/disks/b1", `{"enclosure":"a"}`).int_at("capacity") == 100
      },
    )

    expect during.text_at("error") == "disks_changed"
    expect ann.get("/files/{id}").int_at("protection") == 1
  })
}

// It's too large for a connection's buffers, so its download can be stalled.
const large_size = 1 << 18

test "a disk is draining until its download ends, even once the file is deleted" {
  with_server(() => {
    olga = with_disks([("a1", large_size), ("b1", large_size)])
    ann = sign_up("ann")
    id = send_file(ann, "x", "x".repeat(large_size)).text_at("id")
    stall_download("slow", headers_of("ann"), id)
    _ = with_disks([("b2", large_size), ("c1", large_size)])
    for disk in ["a1", "b1"] { order(olga, "/disks/{disk}/retire") }
    wait(15s)

    // The copy that's being read is the one that hasn't been erased.
    being_read = if bytes_on("a1") > 0 { "a1" } else { "b1" }
    expected: List<Text> = if being_read == "a1" {
      ["draining", "retired", "active", "active"]
    } else {
      ["retired", "draining", "active", "active"]
    }

    expect disk_statuses(olga) == expected
    expect olga.post("/disks/{being_read}/retire", "").text_at("status") == "draining"
    expect ann.delete("/files/{id}").status() == 204
    expect disk_statuses(olga) == expected

    expect rest_of_download("slow") == "x".repeat(large_size)
    expect disk_statuses(olga) == ["retired", "retired", "active", "active"]
  })
}

// A disk's status in each kind of reply that shows it, including the repeat of an earlier request.
fn statuses_of_a1(operator: TestClient) -> List<Text> {
  repeater = operator.with_header("idempotency-key", "the-same-key-each-time")
  [
    disk_statuses(operator)[0],
    operator.post("/disks/a1/retire", "").text_at("status"),
    operator.patch("/disks/a1", `{"enclosure":"a"}`).text_at("status"),
    repeater.post("/disks/a1/retire", "").text_at("status"),
  ]
}

// Runs a scene in which Ann's large file has its one copy on a1, which is retiring. An earlier
// request to retire a1 was answered while it was empty.
fn with_file_on_a1(scene: fn(TestClient, TestClient, Str)) {
  with_server(() => {
    olga = with_disks([("a1", large_size)])
    start(["COPIES=1"])
    expect statuses_of_a1(olga)[1..] == ["retired", "retired", "retired"]
    order(olga, "/disks/a1/reinstate")
    ann = sign_up("ann")
    id = send_file(ann, "x", "x".repeat(large_size)).text_at("id")
    order(olga, "/disks/a1/retire")
    scene(olga, ann, id)
  })
}

test "however a copy is given up, every reply says draining until its last download ends" {
  (is_moved, is_deleted) = each((true, false), (false, true), (true, true))
  (range, downloads) = (each("", "range: bytes=1-\r\n"), each(1, 2))
  with_file_on_a1((olga, ann, id) => {
    for i in 0..downloads { stall_download("slow {i}", headers_of("ann") + range, id) }
    if is_moved { _ = with_disks([("b1", large_size)]) }
    wait(5s)
    if is_deleted { expect ann.delete("/files/{id}").status() == 204 }

    for i in 0..downloads {
      expect statuses_of_a1(olga).all(status => status == "draining")
      close("slow {i}")
      wait(1s)
    }

    expect statuses_of_a1(olga).all(status => status == "retired")
  })
}

test "whenever a download begins during a move, its disk is never shown as retired" {
  set_time_limit(5m)
  delay = 5ms * each(0..30)
  with_file_on_a1((olga, _, id) => {
    headers = headers_of("ann")
    (_, _, shown) = simulate(
      only: [],
      () => tasks.all(
        () => with_disks([("b1", large_size)]),
        () => {
          _ = tasks.sleep(delay)
          stall_download("slow", headers, id)
        },
        () => List.filled_by(8, _ => statuses_of_a1(olga)),
      ),
    )

    // The old copy is still there only if it's the one that the download is reading.
    wait(15s)
    expect bytes_on("b1") == large_size
    expect bytes_on("a1") == 0 or not shown.any(each => each.has("retired"))
  })
}

test "a repeated request isn't carried out again, and its key can't be used for another" {
  with_server(() => {
    olga = with_disks([("a1", 100)])
    repeater = olga.with_header("idempotency-key", "the-same-key-each-time")
    expect repeater.post("/disks/a1/retire", "").text_at("status") == "retired"
    order(olga, "/disks/a1/reinstate")

    repeat = repeater.post("/disks/a1/retire", "")
    expect repeat.header("x-already-done") == "1" and repeat.text_at("status") == "active"
    expect repeater.post("/disks/z9/retire", "").text_at("error") == "key_reused"
  })
}
