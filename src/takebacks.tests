// Tests of how a scrub takes back a file's strays.
import file_details
import io
import tasks
import server/scenarios {
  TestClient, checkpoint, kill, power_loss, remove_file, start, wait, write_file,
}
import ./helpers { copy_path, io_path, unmounted_folder }
import ./placement
import ./scenes {
  back_up, disk_statuses, disks_with, harm, health, is_accounted_for, large, mount, of_each_disk,
  order, restore, send_file, sign_up, unmount, while_stopped, with_disks, with_hello, with_server,
}
import ./scrubs { await_end, begin, scrub }

with scenarios

// The scene of `with_hello`, with c1 and d1 declared afterward.
fn with_four_disks(scene: fn(TestClient, TestClient, Str)) {
  with_hello((olga, ann, id) => {
    _ = with_disks([("c1", 100), ("d1", 100)])
    scene(olga, ann, id)
  })
}

fn put_strays(id: Str, strays: [(Str, Str)]) {
  while_stopped(() => for (disk, contents) in strays { write_file(copy_path(disk, id), contents) })
}

fn homes(owner: TestClient, id: Str) -> List<Text> {
  shown = owner.get("/files/{id}")
  List.filled_by(Size(shown.int_at("copies.size")), i => shown.text_at("copies.{i}.disk"))
}

fn stat_of(disk: Str, id: Str) -> io.Stat? { io.stat(io_path(disk, id)) }

// Backs up the records, and then drains a1 and b1.
fn drain_after_backup(operator: TestClient) {
  back_up()
  for path in ["/disks/a1/retire", "/disks/b1/retire", "/plan/resume"] { order(operator, path) }
  wait(5s)
  expect disk_statuses(operator)[..2] == ["retired", "retired"]
  expect of_each_disk(operator, "used")[..2] == [0, 0]
}

test "a copy that was moved by hand is taken where it lies, even on a disk that it fills" {
  capacity = each(100, 5)
  with_hello((olga, ann, id) => {
    _ = with_disks([("c1", capacity), ("d1", 100)])
    remove_file(copy_path("a1", id))
    put_strays(id, [("c1", "hello")])
    expect of_each_disk(olga, "strays") == [0, 0, 1, 0]
    expect of_each_disk(olga, "stray_bytes") == [0, 0, 5, 0]

    (stray, since) = (stat_of("c1", id), checkpoint())
    expect scrub(olga) == [2, 1, 0, 0]
    taken = since.log_lines().filter(line => line.contains("took a stray"))
    expect taken.size == 1 and taken[0].contains(id) and taken[0].contains(`disk="c1"`)
    for _ in 0..2 {
      expect homes(ann, id) == ["b1", "c1"] and health(ann, id) == "good good 2"
      expect olga.get("/risks").int_at("count") == 0 and stat_of("c1", id) == stray
      expect of_each_disk(olga, "used") == [0, 5, 5, 0]
      expect of_each_disk(olga, "damage_found") == [1, 0, 0, 0]
      for field in ["strays", "stray_bytes"] { expect of_each_disk(olga, field) == [0, 0, 0, 0] }
      kill()
      start([])
    }
  })
}

test "a scrub brings back a file whose moves a restore has forgotten" {
  with_four_disks((olga, ann, id) => {
    drain_after_backup(olga)
    restore()
    expect ann.get("/files/{id}/content").status() == 503

    expect scrub(olga) == [2, 2, 0, 0] and homes(ann, id) == ["c1", "d1"]
    download = ann.get("/files/{id}/content")
    expect download.status() == 200 and download.body == "hello"
    expect of_each_disk(olga, "strays") == [0, 0, 0, 0] and olga.get("/risks").int_at("count") == 0
  })
}

test "an offline copy gives way to a stray only once its disk is retired" {
  with_four_disks((olga, ann, id) => {
    drain_after_backup(olga)
    for disk in ["a1", "b1"] { unmount(disk) }
    restore()
    expect scrub(olga) == [0, 0, 2, 0] and ann.get("/files/{id}/content").status() == 503
    expect of_each_disk(olga, "strays") == [0, 0, 1, 1]

    for disk in ["a1", "b1"] { order(olga, "/disks/{disk}/retire") }
    expect scrub(olga) == [0, 0, 2, 0]
    expect homes(ann, id) == ["c1", "d1"] and health(ann, id) == "good good 2"
    expect disk_statuses(olga) == ["retired", "retired", "active", "active"]
    expect of_each_disk(olga, "damage_found") == [0, 0, 0, 0]
  })
}

test "a stray that doesn't match is passed over and left as it is" {
  (wrong, right) = each(("c1", "d1"), ("d1", "c1"))
  contents = each("hellp", "hell", "hello!")
  with_four_disks((olga, ann, id) => {
    harm("a1", id, :changed)
    put_strays(id, [(wrong, contents)])
    expect scrub(olga) == [2, 1, 0, 0] and health(ann, id) == "damaged good 1"
    expect disks_with(id, "jello") == ["a1"]
    expect olga.get("/plan").text_at("moves.0.cause") == "damaged"

    put_strays(id, [(right, "hello")])
    expect scrub(olga) == [2, 1, 0, 0] and homes(ann, id) == ["b1", right]
    expect disks_with(id, "jello").is_empty() and disks_with(id, contents) == [wrong]
    expect of_each_disk(olga, "strays") == if wrong == "c1" { [0, 0, 1, 0] } else { [0, 0, 0, 1] }
  })
}

test "of two strays that match, the file takes the one on its best disk" {
  (on_c1, on_d1) = each((100, 100), (5, 1 << 40), (1 << 40, 5))
  with_hello((olga, ann, id) => {
    _ = with_disks([("c1", on_c1), ("d1", on_d1)])
    remove_file(copy_path("a1", id))
    put_strays(id, [("c1", "hello"), ("d1", "hello")])
    prefers_c1 = placement.score(id, "c1", on_c1) > placement.score(id, "d1", on_d1)
    for damaged in [1, 0] {
      expect scrub(olga) == [2, damaged, 0, 0]
      expect homes(ann, id) == ["b1", if prefers_c1 { "c1" } else { "d1" }]
      expect of_each_disk(olga, "strays") == if prefers_c1 { [0, 0, 0, 1] } else { [0, 0, 1, 0] }
    }
  })
}

test "a stray isn't taken in place of an intact copy, or on a retiring disk" {
  with_four_disks((olga, ann, id) => {
    put_strays(id, [("c1", "hello")])
    before = olga.get("/disks").body
    expect scrub(olga) == [2, 0, 0, 0] and olga.get("/disks").body == before
    expect homes(ann, id) == ["a1", "b1"]

    remove_file(copy_path("a1", id))
    order(olga, "/disks/c1/retire")
    expect scrub(olga) == [2, 1, 0, 0] and health(ann, id) == "damaged good 1"
    expect disk_statuses(olga)[2] == "draining" and of_each_disk(olga, "strays") == [0, 0, 1, 0]

    order(olga, "/disks/c1/reinstate")
    expect scrub(olga) == [2, 1, 0, 0] and homes(ann, id) == ["b1", "c1"]
    expect of_each_disk(olga, "damage_found") == [1, 0, 0, 0]
  })
}

test "a stray isn't taken in place of an intact copy that's online on a retiring disk" {
  with_four_disks((olga, ann, id) => {
    put_strays(id, [("c1", "hello")])
    order(olga, "/disks/a1/retire")
    expect scrub(olga) == [2, 0, 0, 0] and homes(ann, id) == ["a1", "b1"]
  })
}

test "a stray is taken in the enclosure of the copy that it replaces, but not of one that stays" {
  with_hello((olga, ann, id) => {
    _ = with_disks([("a2", 5), ("b2", 1 << 40)])
    harm("a1", id, :changed)
    put_strays(id, [("b2", "hello")])
    expect scrub(olga) == [2, 1, 0, 0] and homes(ann, id) == ["a1", "b1"]

    put_strays(id, [("a2", "hello")])
    expect scrub(olga) == [2, 1, 0, 0] and homes(ann, id) == ["a2", "b1"]
    expect of_each_disk(olga, "strays") == [0, 0, 0, 1]
  })
}

test "only a real file with exactly the file's id is taken" {
  with_four_disks((olga, ann, id) => {
    harm("a1", id, :changed)
    write_file(copy_path("c1", "{id}.new"), "hello")
    write_file(copy_path("c1", "old/{id}"), "hello")

    // This link is as long as the file, too.
    write_file(copy_path("d1", "other"), "hello")
    file_details.make_symlink("other", io_path("d1", id))
    start([])
    expect scrub(olga) == [2, 1, 0, 0] and homes(ann, id) == ["a1", "b1"]
    expect of_each_disk(olga, "strays") == [0, 0, 2, 2]
  })
}

test "a stray is taken on a disk that others have overfilled, but not past its capacity" {
  with_hello((olga, ann, id) => {
    _ = with_disks([("c1", 4)])
    harm("a1", id, :missing)
    write_file(copy_path("c1", "junk"), "?".repeat(50))
    put_strays(id, [("c1", "hello")])
    expect scrub(olga) == [2, 1, 0, 0] and homes(ann, id) == ["a1", "b1"]

    expect olga.patch("/disks/c1", `{"capacity":5}`).status() == 200
    expect scrub(olga) == [2, 1, 0, 0] and homes(ann, id) == ["b1", "c1"]
    expect of_each_disk(olga, "stray_bytes") == [0, 0, 50]
  })
}

test "a running mover doesn't get ahead of the scrub, and repairs what has no stray" {
  (is_marked, stray_count) = (each(false, true), each(1, 2))
  with_hello((olga, ann, id) => {
    // The mover would rather repair each copy where it is.
    _ = with_disks([("c1", 5), ("d1", 5)])
    for disk in ["a1", "b1"] {
      expect olga.patch("/disks/{disk}", `{"capacity":1000000000000}`).status() == 200
      harm(disk, id, :missing)
    }

    put_strays(id, [("c1", "hello"), ("d1", "hello")][..stray_count])
    if is_marked { expect ann.get("/files/{id}/content").status() == 503 }
    order(olga, "/plan/resume")
    wait(5s)
    since = checkpoint()
    expect scrub(olga) == [2, 2, 0, 0]
    wait(5s)
    expect since.log_lines().count(line => line.contains("took a stray")) == stray_count
    expect health(ann, id) == "good good 2" and is_accounted_for(olga)
  })
}

type Upset = deleted | retired | unplugged | removed | stopped

test "a stray isn't taken, nor the old copy erased, if something upsets that as it's read" {
  upset = each(Upset.all)
  with_server(() => {
    olga = with_disks([("a1", large.size), ("b1", large.size)])
    ann = sign_up("ann")
    id = send_file(ann, "x", large).text_at("id")
    order(olga, "/plan/pause")
    _ = with_disks([("c1", large.size)])
    for disk in ["a1", "b1"] { harm(disk, id, :cut_short) }
    put_strays(id, [("c1", large)])

    begin(olga)
    while health(ann, id) == "good good 2" { _ = tasks.sleep(1ms) }
    wait(15ms)
    match upset {
      :deleted => expect ann.delete("/files/{id}").status() == 204
      :retired => order(olga, "/disks/c1/retire")
      :unplugged => unmount("c1")
      :removed => remove_file(copy_path("c1", id))
      :stopped => order(olga, "/scrub/stop")
    }

    wait(15s)
    if upset is :unplugged { mount("c1") }
    expect of_each_disk(olga, "used")[2] == 0
    expect disks_with(id, "hel") == if upset is :deleted { [] } else { ["a1", "b1"] }
    expect upset is :removed or disks_with(id, large) == ["c1"]
  })
}

test "an upload that just fits beside a stray isn't cut short as that's taken" {
  with_hello((olga, ann, id) => {
    _ = with_disks([("c1", large.size + 5), ("d1", large.size)])
    harm("a1", id, :missing)
    put_strays(id, [("c1", "hello")])
    _ = tasks.all(
      () => expect send_file(ann.with_slow_body(4s), "large", large).status() == 201,
      () => {
        _ = tasks.sleep(1s)
        begin(olga)
      },
    )

    expect homes(ann, id) == ["b1", "c1"] and is_accounted_for(olga)
  })
}

test "a scrub that's killed at any point leaves each stray as it was, and then takes it" {
  set_time_limit(5m)
  (delay, loses_power) = (4ms * each(0..22), each(false, true))
  with_four_disks((olga, ann, id) => {
    drain_after_backup(olga)
    restore()
    before = ["c1", "d1"].map(disk => stat_of(disk, id))
    begin(olga)
    _ = tasks.sleep(delay)
    if loses_power { power_loss() } else { kill() }

    start([])
    _ = await_end(olga)
    wait(15s)
    expect homes(ann, id) == ["c1", "d1"] and health(ann, id) == "good good 2"
    expect ["c1", "d1"].map(disk => stat_of(disk, id)) == before
    expect of_each_disk(olga, "used") == [0, 0, 5, 5] and is_accounted_for(olga)
    expect of_each_disk(olga, "damage_found") == [1, 1, 0, 0]
    expect of_each_disk(olga, "strays") == [0, 0, 0, 0]
  })
}

test "whatever fails as a stray is taken, it stays whole, and the old copy goes only if it's kept" {
  set_time_limit(5m)
  with_four_disks((olga, ann, id) => {
    harm("a1", id, :changed)
    put_strays(id, [("c1", "hello"), ("d1", "hellp")])
    begin(olga)
    simulate(() => wait(100ms))
    power_loss()
    start([])
    _ = await_end(olga)
    wait(15s)
    expect disks_with(id, "hello") == ["b1", "c1"] and disks_with(id, "hellp") == ["d1"]
    expect disks_with(id, "jello") == if homes(ann, id).has("c1") { [] } else { ["a1"] }

    // A read that failed may have passed it over.
    _ = scrub(olga)
    expect homes(ann, id) == ["b1", "c1"] and health(ann, id) == "good good 2"
    expect of_each_disk(olga, "used") == [0, 5, 5, 0]
    expect of_each_disk(olga, "strays") == [0, 0, 0, 1]
  })
}

test "a stray that was never synced is, before the file counts on it" {
  with_four_disks((olga, ann, id) => {
    harm("a1", id, :changed)
    while_stopped(() => io.create_new(io_path("c1", id), replacing: none).add("hello"))
    expect scrub(olga) == [2, 1, 0, 0] and homes(ann, id) == ["b1", "c1"]
    power_loss()
    expect disks_with(id, "hello") == ["b1", "c1"]
  })
}

// This is how README.md says to bring back a disk that was declared after the backup.
test "a disk that the restored records don't know is declared again, and its strays are taken" {
  with_hello((olga, ann, id) => {
    back_up()
    _ = with_disks([("c1", 100), ("d1", 100)])
    for path in ["/disks/a1/retire", "/disks/b1/retire", "/plan/resume"] { order(olga, path) }
    wait(5s)
    restore()

    for disk in ["c1", "d1"] { unmount(disk) }
    _ = with_disks([("c1", 100), ("d1", 100)])
    while_stopped(
      () => for disk in ["c1", "d1"] {
        io.rename("{unmounted_folder(disk)}/{id}", io_path(disk, id))
      }
    )

    expect scrub(olga) == [2, 2, 0, 0] and ann.get("/files/{id}/content").body == "hello"
  })
}

const names: List<Text> = ["a1", "a2", "b1", "b2", "c1", "d1"]

test "after any moves and a restore, one scrub puts each file back where it was, copying nothing" (
  retired: [u8; 3],
) {
  set_time_limit(5m)
  with_server(() => {
    olga = with_disks([("a1", 100), ("b1", 100), ("c1", 100)])
    start(["COPIES={2 + retired[0] / 6 % 2}", "BATCH_MOVES=5"])
    ann = sign_up("ann")
    ids = List.filled_by(6, i => send_file(ann, "{i}", "hello").text_at("id"))
    order(olga, "/plan/pause")
    _ = with_disks([("a2", 100), ("b2", 100), ("d1", 100)])
    back_up()
    for at in retired { order(olga, "/disks/{names[at % 6]}/retire") }
    order(olga, "/plan/resume")
    wait(30s)
    moved = ids.map(id => homes(ann, id))
    restore()

    _ = scrub(olga)
    expect ids.map(id => homes(ann, id)) == moved and olga.get("/risks").int_at("count") == 0
    expect is_accounted_for(olga) and of_each_disk(olga, "strays").sum() == 0
  })
}
