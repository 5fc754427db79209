// Tests of what becomes of an old or unfinished copy that may be its file's last.
import io
import random
import tasks
import server/scenarios {
  TestClient, checkpoint, kill, power_loss, read_file, start, wait, write_file,
}
import ./helpers { change_byte, copies_folder, copy_path, io_path, unmounted_folder }
import ./scenes {
  back_up, bytes_on, copy_folder, disks_with, harm, headers_of, health, is_accounted_for, large,
  mark, mount, of_each_disk, order, rest_of_download, restore, send_file, sign_up, stall_download,
  standing, unmount, while_stopped, with_disks, with_hello, with_server,
}
import ./scrubs { begin, scrub }

with scenarios

// Takes a disk offline, and has its copies moved to a new one.
fn replace_disk(operator: TestClient, disk: Str, by: Str) {
  unmount(disk)
  order(operator, "/disks/{disk}/retire")
  _ = with_disks([(by, 100)])
  order(operator, "/plan/resume")
  wait(5s)
}

type Loss = marked | changed | offline

test "a retired disk that comes back keeps a lost file's last copy, for a scrub to take back" {
  loss = each(Loss.all)
  with_hello((olga, ann, id) => {
    replace_disk(olga, "a1", by: "c1")
    for disk in ["b1", "c1"] {
      if loss is :offline { unmount(disk) } else { harm(disk, id, :changed) }
    }

    if loss is :marked { expect scrub(olga) == [2, 2, 0, 0] }
    since = checkpoint()
    mount("a1")
    wait(15s)
    expect disks_with(id, "hello") == ["a1"] and standing(olga, 0) == "draining 0 1 5"
    expect since.log_lines().count(line => line.contains("stray") and line.contains(id)) == 1
    kill()
    start([])
    wait(15s)
    expect disks_with(id, "hello") == ["a1"] and standing(olga, 0) == "draining 0 1 5"

    order(olga, "/disks/a1/reinstate")
    if loss is :offline { order(olga, "/disks/c1/retire") }
    _ = scrub(olga)
    expect ann.get("/files/{id}/content").body == "hello"
    if loss is :offline { mount("b1") }
    wait(5s)
    expect health(ann, id) == "good good 2" and of_each_disk(olga, "strays") == [0, 0, 0]
  })
}

test "a disk that's reinstated while it's away keeps its old copy only if that's the last" {
  is_last = each(false, true)
  with_hello((olga, ann, id) => {
    replace_disk(olga, "a1", by: "c1")
    for path in ["/plan/pause", "/disks/a1/reinstate"] { order(olga, path) }
    expect standing(olga, 0) == "active 5 0 0"
    if is_last {
      for disk in ["b1", "c1"] { harm(disk, id, :changed) }
    }

    mount("a1")
    wait(15s)
    if is_last {
      expect standing(olga, 0) == "active 0 1 5" and health(ann, id) == "damaged damaged 0"
      _ = scrub(olga)
      expect ann.get("/files/{id}/content").body == "hello"
    } else {
      expect standing(olga, 0) == "active 0 0 0" and bytes_on("a1") == 0
    }
  })
}

type Needless = one_is_intact | deleted | cut_short

test "an old copy that can't be its file's last is erased" {
  why = each(Needless.all)
  with_hello((olga, ann, id) => {
    replace_disk(olga, "a1", by: "c1")
    harm("c1", id, :changed)
    if why is not :one_is_intact { harm("b1", id, :changed) }
    if why is :deleted { expect ann.delete("/files/{id}").status() == 204 }
    mount("a1")
    if why is :cut_short { harm("a1", id, :cut_short) }
    wait(15s)
    expect bytes_on("a1") == 0 and standing(olga, 0) == "retired 0 0 0"
  })
}

test "a backup that shows a file's last copies as given up doesn't have them erased" {
  with_hello((olga, ann, id) => {
    replace_disk(olga, "a1", by: "c1")
    replace_disk(olga, "b1", by: "d1")
    back_up()
    for disk in ["a1", "b1"] { mount(disk) }
    wait(15s)
    expect of_each_disk(olga, "used") == [0, 0, 5, 5]
    for disk in ["a1", "b1"] { order(olga, "/disks/{disk}/reinstate") }
    for disk in ["c1", "d1"] { order(olga, "/disks/{disk}/retire") }
    wait(15s)
    expect of_each_disk(olga, "used") == [5, 5, 0, 0]

    restore()
    wait(15s)
    expect disks_with(id, "hello") == ["a1", "b1"]
    for at in 0..2 { expect standing(olga, at) == "draining 0 1 5" }

    for path in ["/plan/pause", "/disks/a1/reinstate", "/disks/b1/reinstate"] { order(olga, path) }
    expect scrub(olga) == [2, 2, 0, 0] and health(ann, id) == "good good 2"
    expect of_each_disk(olga, "used") == [5, 5, 0, 0]
    expect ann.get("/files/{id}/content").body == "hello"
  })
}

test "a backup from the middle of a move doesn't have the finished copy erased" {
  is_restored = each(true, false)
  with_server(() => {
    olga = with_disks([("a1", large.size)])
    start(["COPIES=1"])
    ann = sign_up("ann")
    id = send_file(ann, "x", large).text_at("id")
    order(olga, "/disks/a1/retire")
    _ = with_disks([("b1", large.size)])
    while bytes_on("b1") == 0 { _ = tasks.sleep(100us) }
    kill()
    copy_folder("data", "backup")
    start([])
    wait(70s)
    expect disks_with(id, large) == ["b1"] and standing(olga, 1) == "active {large.size} 0 0"
    if not is_restored { return }

    restore()
    wait(15s)
    expect disks_with(id, large) == ["b1"] and standing(olga, 1) == "active 0 1 {large.size}"
    _ = scrub(olga)
    expect ann.get("/files/{id}/content").body == large
    expect standing(olga, 1) == "active {large.size} 0 0"
  })
}

test "an old copy that waited for a download is kept if its replacement has decayed meanwhile" {
  with_server(() => {
    start(["COPIES=1"])
    olga = with_disks([("a1", 1_000_000_000)])
    ann = sign_up("ann")
    id = send_file(ann, "x", large).text_at("id")
    stall_download("slow", headers_of("ann"), id)
    order(olga, "/disks/a1/retire")
    _ = with_disks([("b1", 1_000_000_000)])
    wait(5s)
    expect disks_with(id, large) == ["a1", "b1"] and of_each_disk(olga, "copies") == [0, 1]

    change_byte("b1", id, 0)
    expect rest_of_download("slow") == large
    wait(15s)
    expect disks_with(id, large) == ["a1"] and standing(olga, 0) == "draining 0 1 {large.size}"
    expect health(ann, id) == "damaged 0"
  })
}

// This is how README.md says to put in a repair's copy.
test "a repair's new copy is kept if a restart finds that it's the last" {
  is_last = each(true, false)
  with_hello((olga, ann, id) => {
    mark(ann, "a1", id)
    spare = copy_path("a1", "{id}.new")
    _ = tasks.all(
      () => olga.post("/plan/resume", ""),
      () => {
        while read_file(spare) != "hello" { _ = tasks.sleep(100us) }
        kill()
      },
    )

    if is_last { harm("b1", id, :changed) }
    start([])
    wait(15s)
    if is_last {
      expect read_file(spare) == "hello" and standing(olga, 0) == "active 5 1 5"
      while_stopped(() => io.rename(io_path("a1", "{id}.new"), io_path("a1", id)))
      _ = scrub(olga)
      wait(5s)
    }

    expect health(ann, id) == "good good 2" and standing(olga, 0) == "active 5 0 0"
  })
}

test "whatever fails as a last copy becomes a stray, it stays whole, and is counted once" {
  set_time_limit(5m)
  with_hello((olga, _, id) => {
    replace_disk(olga, "a1", by: "c1")
    for disk in ["b1", "c1"] { harm(disk, id, :changed) }
    kill()
    mount("a1")
    simulate(() => {
      start([])
      wait(100ms)
    })

    wait(25s)
    expect disks_with(id, "hello") == ["a1"] and standing(olga, 0) == "draining 0 1 5"
    power_loss()
    start([])
    expect disks_with(id, "hello") == ["a1"] and standing(olga, 0) == "draining 0 1 5"
  })
}

// Runs a scene in which a1 has just come back, with the last intact copy of Ann's large file, whose
// other copies are being read. It has room for one more such file.
fn with_check_under_way(scene: fn(TestClient, TestClient, Str)) {
  with_server(() => {
    olga = with_disks([("a1", 2 * large.size), ("b1", 2 * large.size)])
    ann = sign_up("ann")
    id = send_file(ann, "x", large).text_at("id")
    unmount("a1")
    order(olga, "/disks/a1/retire")
    _ = with_disks([("c1", large.size)])
    wait(5s)
    order(olga, "/plan/pause")
    while_stopped(() => {
      for disk in ["b1", "c1"] { write_file(copy_path(disk, id), "?".repeat(large.size)) }
      mount("a1")
    })

    expect standing(olga, 0) == "retired {large.size} 0 0"
    scene(olga, ann, id)
  })
}

test "as a copy becomes a stray, its bytes are counted just once, and other requests go on" {
  with_check_under_way((olga, ann, _) => {
    order(olga, "/disks/a1/reinstate")
    _ = tasks.all(
      () => expect send_file(ann.with_slow_body(500ms), "fits", large).status() == 201,
      () => for _ in 0..250 {
        listed = olga.get("/disks")
        held = listed.int_at("disks.0.used") + listed.int_at("disks.0.stray_bytes")
        expect held == large.size or held == 2 * large.size
        _ = tasks.sleep(2ms)
      },
    )

    expect standing(olga, 0) == "active {large.size} 1 {large.size}"
  })
}

test "a file that's deleted as its old copy is checked leaves no stray" {
  with_check_under_way((olga, ann, id) => {
    expect ann.delete("/files/{id}").status() == 204 and bytes_on("a1") == large.size
    wait(15s)
    expect standing(olga, 0) == "retired 0 0 0" and is_accounted_for(olga)
    expect of_each_disk(olga, "used") == [0, 0, 0]
  })
}

const names: List<Text> = ["a1", "b1", "c1", "d1"]

type Step = unplug | plug_in | retire | reinstate | damage | scrub | crash_and_back_up | restore

// Where a disk's copies are, whether it's plugged in or not.
fn folder_of(disk: Str, unplugged: [Text]) -> Path {
  if unplugged.has(disk) { unmounted_folder(disk) } else { copies_folder(disk) }
}

fn intact_copies(id: Str, unplugged: [Text]) -> List<Text> {
  names
    .flat_map(disk => ["", ".new"].map(suffix => "{folder_of(disk, unplugged)}/{id}{suffix}"))
    .filter(path => read_file(path) == "hello")
}

test "no run of restarts, restores and returning disks erases a file's last intact copy" (
  seed: u64,
) {
  set_time_limit(5m)
  with_hello((olga, ann, id) => {
    replace_disk(olga, "a1", by: "c1")
    _ = with_disks([("d1", 100)])
    back_up()
    var rng = random.new(seed), unplugged: List<Text> = ["a1"]
    for _ in 0..30 {
      disk = names[rng.below(4)]
      match Step.all[rng.below(Step.all.size)] {
        :unplug => if not unplugged.has(disk) {
          unmount(disk)
          unplugged.push(disk)
        }
        :plug_in => while unplugged.pop() is some(away) { mount(away) }
        :retire => order(olga, "/disks/{disk}/retire")
        :reinstate => order(olga, "/disks/{disk}/reinstate")
        :damage => {
          // It takes each copy that the file counts on, unless no other is intact.
          shown = ann.get("/files/{id}")
          kill()  // Otherwise a copy could decay between its check and the erasing of another.
          for i in 0..2 {
            path = "{folder_of(shown.text_at("copies.{i}.disk"), unplugged)}/{id}"
            if intact_copies(id, unplugged) != [path] { write_file(path, "jello") }
          }

          start([])
        }
        :scrub => begin(olga)
        :crash_and_back_up => {
          wait(1ms * rng.below(60))
          kill()
          copy_folder("data", "backup")
          start([])
        }
        :restore => restore()
      }

      if rng.below(2) == 0 { wait(12s) }
      expect not intact_copies(id, unplugged).is_empty()
    }
  })
}
