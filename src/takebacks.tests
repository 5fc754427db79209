// Tests of how a scrub takes back a file's strays.
import io
import server/scenarios { TestClient, checkpoint, kill, remove_file, start, wait, write_file }
import ./placement
import ./scenes {
  back_up, copy_path, disks_with, harm, health, of_each_disk, order, restore, unmount,
  while_stopped, with_disks, with_hello,
}
import ./scrubs { scrub }

with scenarios

// The scene of `with_hello`, with c1 and d1 declared afterward.
fn with_four_disks(scene: fn(TestClient, TestClient, Str)) {
  with_hello((olga, ann, id) => {
    _ = with_disks([("c1", 100), ("d1", 100)])
    scene(olga, ann, id)
  })
}

fn put_strays(id: Str, strays: [(Str, Str)]) {
  while_stopped(() => for (disk, contents) in strays { write_file(copy_path(disk, id), contents) })
}

fn homes(owner: TestClient, id: Str) -> List<Text> {
  shown = owner.get("/files/{id}")
  List.filled_by(Size(shown.int_at("copies.size")), i => shown.text_at("copies.{i}.disk"))
}

fn statuses(operator: TestClient) -> List<Text> {
  listed = operator.get("/disks")
  List.filled_by(Size(listed.int_at("disks.size")), i => listed.text_at("disks.{i}.status"))
}

fn stat_of(disk: Str, id: Str) -> io.Stat? {
  folder = "copies-of-{disk}"
  io.stat("disks/{disk}/{folder}/{id}")
}

// Backs up the records, and then drains a1 and b1.
fn drain_after_backup(operator: TestClient) {
  back_up()
  for path in ["/disks/a1/retire", "/disks/b1/retire", "/plan/resume"] { order(operator, path) }
  wait(5s)
  expect statuses(operator)[..2] == ["retired", "retired"]
  expect of_each_disk(operator, "used")[..2] == [0, 0]
}

test "a copy that was moved by hand is taken where it lies, even on a disk that it fills" {
  capacity = each(100, 5)
  with_hello((olga, ann, id) => {
    _ = with_disks([("c1", capacity), ("d1", 100)])
    remove_file(copy_path("a1", id))
    put_strays(id, [("c1", "hello")])
    expect of_each_disk(olga, "strays") == [0, 0, 1, 0]
    expect of_each_disk(olga, "stray_bytes") == [0, 0, 5, 0]

    (stray, since) = (stat_of("c1", id), checkpoint())
    expect scrub(olga) == [2, 1, 0, 0]
    taken = since.log_lines().filter(line => line.contains("took a stray"))
    expect taken.size == 1 and taken[0].contains(id) and taken[0].contains(`disk="c1"`)
    for _ in 0..2 {
      expect homes(ann, id) == ["b1", "c1"] and health(ann, id) == "good good 2"
      expect olga.get("/risks").int_at("count") == 0 and stat_of("c1", id) == stray
      expect of_each_disk(olga, "used") == [0, 5, 5, 0]
      expect of_each_disk(olga, "damage_found") == [1, 0, 0, 0]
      for field in ["strays", "stray_bytes"] { expect of_each_disk(olga, field) == [0, 0, 0, 0] }
      kill()
      start([])
    }
  })
}

test "a scrub brings back a file whose moves a restore has forgotten" {
  with_four_disks((olga, ann, id) => {
    drain_after_backup(olga)
    restore()
    expect ann.get("/files/{id}/content").status() == 503

    expect scrub(olga) == [2, 2, 0, 0] and homes(ann, id) == ["c1", "d1"]
    download = ann.get("/files/{id}/content")
    expect download.status() == 200 and download.body == "hello"
    expect of_each_disk(olga, "strays") == [0, 0, 0, 0] and olga.get("/risks").int_at("count") == 0
  })
}

test "an offline copy gives way to a stray only once its disk is retired" {
  with_four_disks((olga, ann, id) => {
    drain_after_backup(olga)
    for disk in ["a1", "b1"] { unmount(disk) }
    restore()
    expect scrub(olga) == [0, 0, 2, 0] and ann.get("/files/{id}/content").status() == 503
    expect of_each_disk(olga, "strays") == [0, 0, 1, 1]

    for disk in ["a1", "b1"] { order(olga, "/disks/{disk}/retire") }
    expect scrub(olga) == [0, 0, 2, 0]
    expect homes(ann, id) == ["c1", "d1"] and health(ann, id) == "good good 2"
    expect statuses(olga) == ["retired", "retired", "active", "active"]
    expect of_each_disk(olga, "damage_found") == [0, 0, 0, 0]
  })
}

test "a stray that doesn't match is passed over and left as it is" {
  (wrong, right) = each(("c1", "d1"), ("d1", "c1"))
  contents = each("hellp", "hell", "hello!")
  with_four_disks((olga, ann, id) => {
    harm("a1", id, :changed)
    put_strays(id, [(wrong, contents)])
    expect scrub(olga) == [2, 1, 0, 0] and health(ann, id) == "damaged good 1"
    expect disks_with(id, "jello") == ["a1"]
    expect olga.get("/plan").text_at("moves.0.cause") == "damaged"

    put_strays(id, [(right, "hello")])
    expect scrub(olga) == [2, 1, 0, 0] and homes(ann, id) == ["b1", right]
    expect disks_with(id, "jello").is_empty() and disks_with(id, contents) == [wrong]
    expect of_each_disk(olga, "strays") == if wrong == "c1" { [0, 0, 1, 0] } else { [0, 0, 0, 1] }
  })
}

test "of two strays that match, the file takes the one on its best disk" {
  (on_c1, on_d1) = each((100, 100), (5, 1 << 40), (1 << 40, 5))
  with_hello((olga, ann, id) => {
    _ = with_disks([("c1", on_c1), ("d1", on_d1)])
    remove_file(copy_path("a1", id))
    put_strays(id, [("c1", "hello"), ("d1", "hello")])
    prefers_c1 = placement.score(id, "c1", on_c1) > placement.score(id, "d1", on_d1)
    for damaged in [1, 0] {
      expect scrub(olga) == [2, damaged, 0, 0]
      expect homes(ann, id) == ["b1", if prefers_c1 { "c1" } else { "d1" }]
      expect of_each_disk(olga, "strays") == if prefers_c1 { [0, 0, 0, 1] } else { [0, 0, 1, 0] }
    }
  })
}

test "a stray isn't taken in place of an intact copy, or on a retiring disk" {
  with_four_disks((olga, ann, id) => {
    put_strays(id, [("c1", "hello")])
    before = olga.get("/disks").body
    expect scrub(olga) == [2, 0, 0, 0] and olga.get("/disks").body == before
    expect homes(ann, id) == ["a1", "b1"]

    remove_file(copy_path("a1", id))
    order(olga, "/disks/c1/retire")
    expect scrub(olga) == [2, 1, 0, 0] and health(ann, id) == "damaged good 1"
    expect statuses(olga)[2] == "draining" and of_each_disk(olga, "strays") == [0, 0, 1, 0]

    order(olga, "/disks/c1/reinstate")
    expect scrub(olga) == [2, 1, 0, 0] and homes(ann, id) == ["b1", "c1"]
    expect of_each_disk(olga, "damage_found") == [1, 0, 0, 0]
  })
}
