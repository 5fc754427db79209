import file_details
import io
import json
import tasks
import server/scenarios {
  TestClient, becomes_true, checkpoint, consistently, read_file, remove_file, start, stored_rows,
  wait, write_file,
}
import ./helpers { copies_folder, copy_path, io_path, unmounted_folder }
import ./scenes {
  back_up, bytes_on, disk_statuses, disks_with, mount, of_each_disk, order, restore, send_file,
  sign_up, standing, unmount, while_stopped, with_disks, with_hello, with_server,
}

with scenarios

const sixty = "x".repeat(60)

test "copies that a restored backup doesn't know of take up room, and are left alone" {
  with_server(() => {
    olga = with_disks([("a1", 100), ("b1", 100)])
    ann = sign_up("ann")
    back_up()
    lost = send_file(ann, "lost", sixty).text_at("id")
    since = checkpoint()
    restore()

    expect send_file(ann, "large", "y".repeat(41)).status() == 507
    expect standing(olga, 0) == "active 0 1 60" and standing(olga, 1) == "active 0 1 60"
    expect send_file(ann, "small", "y".repeat(40)).status() == 201
    expect olga.patch("/disks/a1", `{"capacity":99}`).status() == 409

    wait(1m)
    expect disks_with(lost, sixty) == ["a1", "b1"]
    expect since.log_lines().count(line => line.contains("stray") and line.contains(lost)) == 2
  })
}

test "a disk that comes back with a stray takes no copy that doesn't fit beside it" {
  with_server(() => {
    olga = with_disks([("a1", 100), ("b1", 100)])
    id = send_file(sign_up("ann"), "x", "x".repeat(50)).text_at("id")
    order(olga, "/plan/pause")
    _ = with_disks([("c1", 100)])
    unmount("c1")
    write_file("{unmounted_folder("c1")}/junk", "?".repeat(60))
    start([])

    mount("c1")
    order(olga, "/disks/a1/retire")
    order(olga, "/plan/resume")
    expect consistently(2m, () => bytes_on("c1") == 60)
    expect standing(olga, 2) == "active 0 1 60"
    plan = olga.get("/plan")
    expect plan.text_at("stuck.0.file") == id and plan.text_at("stuck.0.obstacle") == "no_room"
  })
}

test "a disk that was away unnoticed is counted once, subfolders and all, by whoever needs it" {
  with_server(() => {
    olga = with_disks([("a1", 100), ("b1", 100)])
    ann = sign_up("ann")
    since = checkpoint()
    unmount("a1")
    write_file("{unmounted_folder("a1")}/old/photos/junk", "?".repeat(90))
    mount("a1")

    statuses =
      simulate(only: [], () => tasks.map_index(4, i => send_file(ann, "{i}", "1234").status()))
    expect statuses.sorted() == [201, 201, 507, 507] and standing(olga, 0) == "active 8 1 90"
    expect since.log_lines().count(line => line.contains("old/photos/junk")) == 1

    unmount("a1")
    expect standing(olga, 0) == "active 8 0 0"
  })
}

test "a disk that strays have overfilled takes not even an empty copy, but can be corrected" {
  with_server(() => {
    olga = with_disks([("a1", 100), ("b1", 100)])
    ann = sign_up("ann")
    write_file(copy_path("a1", "junk"), "?".repeat(120))
    start([])
    expect send_file(ann, "empty", "").status() == 507
    for change in [
      `{"enclosure":"z"}`,
      `{"capacity":100}`,
      `{"capacity":110}`,
      `{"capacity":120}`,
    ] {
      expect olga.patch("/disks/a1", change).status() == 200
    }

    expect send_file(ann, "empty", "").status() == 201
  })
}

test "a disk takes no copy, and isn't retired, until its strays can be counted" {
  with_server(() => {
    olga = with_disks([("a1", 100), ("b1", 100)])
    ann = sign_up("ann")
    file_details.chmod(copies_folder("a1"), 0o300)
    start([])
    expect send_file(ann, "x", "hello").status() == 507
    expect olga.post("/disks/a1/retire", "").text_at("status") == "draining"

    file_details.chmod(copies_folder("a1"), 0o700)
    expect olga.get("/disks").text_at("disks.0.status") == "retired"
    order(olga, "/disks/a1/reinstate")
    expect send_file(ann, "x", "hello").status() == 201
  })
}

test "a disk that's in place with a stray isn't retired, whatever keeps it from being looked at" {
  (is_folder, is_restarted) = (each(false, true), each(false, true))
  locked: Path = if is_folder { copies_folder("a1") } else { "disks/a1" }
  with_server(() => {
    olga = with_disks([("a1", 100)])
    write_file(copy_path("a1", "junk"), "abc")
    expect olga.post("/disks/a1/retire", "").int_at("strays") == 1
    file_details.chmod(locked, 0)
    if is_restarted { start([]) }
    expect disk_statuses(olga) == ["draining"]

    file_details.chmod(locked, 0o700)
    expect standing(olga, 0) == "draining 0 1 3"
  })
}

// Runs a scene in which the restored records have Ann's file on a1 and b1, and the mover paused,
// though the file has since moved off the disks that are `drained`.
fn with_forgotten_moves(drained: [Str], scene: fn(TestClient, TestClient, Str)) {
  with_server(() => {
    olga = with_disks([("a1", 200), ("b1", 200)])
    ann = sign_up("ann")
    id = send_file(ann, "x", sixty).text_at("id")
    order(olga, "/plan/pause")
    for disk in drained { _ = with_disks([("{disk[..1]}2", 200)]) }
    back_up()
    for disk in drained { order(olga, "/disks/{disk}/retire") }
    order(olga, "/plan/resume")
    wait(5s)
    restore()
    scene(olga, ann, id)
  })
}

test "a disk with a file's only bytes isn't retired until they've been taken off by hand" {
  with_forgotten_moves(["a1", "b1"], (olga, ann, id) => {
    expect disks_with(id, sixty) == ["a2", "b2"] and ann.get("/files/{id}/content").status() == 503
    reply = olga.post("/disks/a2/retire", "")
    expect reply.text_at("status") == "draining" and reply.int_at("strays") == 1

    // No scrub takes a stray from a retiring disk.
    write_file(copy_path("a1", id), sixty)
    remove_file(copy_path("a2", id))
    start([])
    listed = olga.get("/disks")
    expect listed.text_at("disks.1.status") == "retired" and listed.int_at("disks.1.strays") == 0
    expect ann.get("/files/{id}/content").body == sixty
  })
}

test "a move replaces the stray that it finds under its file's id" {
  with_forgotten_moves(["a1"], (olga, _, id) => {
    expect standing(olga, 1) == "active 0 1 60"
    order(olga, "/disks/a1/retire")
    order(olga, "/plan/resume")
    wait(5s)
    expect disks_with(id, sixty).has("a2") and standing(olga, 1) == "active 60 0 0"
  })
}

test "whatever a stray of the same file holds, it goes only if a good copy takes its place" {
  contents = each("hello", "jello", "", "hello, and more")
  (is_counted, has_source) = (each(false, true), each(false, true))
  with_server(() => {
    olga = with_disks([("a1", 100), ("b1", 100)])
    id = send_file(sign_up("ann"), "x", "hello").text_at("id")
    order(olga, "/plan/pause")
    order(olga, "/disks/a1/retire")
    _ = with_disks([("a2", 100)])
    write_file(copy_path("a2", id), contents)
    if is_counted { start([]) }
    if not has_source {
      for disk in ["a1", "b1"] { write_file(copy_path(disk, id), "?????") }
    }

    order(olga, "/plan/resume")
    wait(5s)
    if has_source {
      expect disks_with(id, "hello") == ["a2", "b1"] and standing(olga, 1) == "active 5 0 0"
    } else {
      expect consistently(70s, () => disks_with(id, contents) == ["a2"])
    }
  })
}

test "even an empty stray keeps a disk draining, except while it's offline" {
  with_server(() => {
    olga = with_disks([("a1", 100)])
    unmount("a1")
    write_file("{unmounted_folder("a1")}/junk", "")
    expect olga.post("/disks/a1/retire", "").text_at("status") == "retired"
    mount("a1")
    expect olga.get("/disks").text_at("disks.0.status") == "draining"
  })
}

test "a file in a folder that has taken a copy's place is a stray, and is never erased" {
  with_server(() => {
    olga = with_disks([("a1", 100), ("b1", 100)])
    id = send_file(sign_up("ann"), "x", "hello").text_at("id")
    inside = "{copy_path("a1", id)}/note"
    while_stopped(() => {
      remove_file(copy_path("a1", id))
      write_file(inside, "abc")
    })

    expect standing(olga, 0) == "active 5 1 3"
    _ = with_disks([("c1", 100)])
    order(olga, "/disks/a1/retire")
    for _ in 0..2 {
      wait(70s)
      expect disks_with(id, "hello") == ["b1", "c1"] and read_file(inside) == "abc"
      expect standing(olga, 0) == "draining 5 1 3"
      start([])
    }

    while_stopped(() => io.remove_tree(io_path("a1", id)))
    wait(1s)
    expect standing(olga, 0) == "retired 0 0 0"
  })
}

type Noticed = at_start | on_return | by_nothing

test "wherever and whenever a file is put among a disk's copies, it's counted before that retires" {
  (place, noticed) = (each("ID/x", "ID/x/y", "ID.new", "ID.new/x", "x", "x/ID"), each(Noticed.all))
  is_deleted = each(false, true)
  with_hello((olga, ann, id) => {
    path = copy_path("a1", place.replace("ID", id))
    if place.starts_with("ID/") { remove_file(copy_path("a1", id)) }
    write_file(path, "abc")
    match noticed {
      :at_start => start([])
      :on_return => {
        unmount("a1")
        mount("a1")
      }
      :by_nothing => {}
    }

    expect noticed is :by_nothing or standing(olga, 0) == "active 5 1 3"
    if is_deleted { expect ann.delete("/files/{id}").status() == 204 }
    expect olga.post("/disks/a1/retire", "").text_at("status") == "draining"
    _ = with_disks([("c1", 100)])
    order(olga, "/plan/resume")
    expect consistently(15s, () => disk_statuses(olga)[0] == "draining")
    expect standing(olga, 0).ends_with(" 1 3") and read_file(path) == "abc"
  })
}

const names: List<Text> = ["a1", "b1", "c1"]

// The size of each file in a disk's folder, by its name. It's empty if the disk is offline.
fn contents_of(disk: Str) -> Map<Text, Int> {
  if not io.exists(copies_folder(disk)) { return Map() }
  Map.of(io.list(copies_folder(disk)), entry => (entry.name, entry.stat.size))
}

// Those of them that the saved records don't list for that disk.
fn strays_on(disk: Str) -> Map<Text, Int> {
  rows = stored_rows("copies")
  var found = contents_of(disk)
  found.retain((name, _) => not rows.any(row => row.key == "\"{name}\", \"{disk}\""))
  found
}

type Step =
  | upload(u8)
  | delete
  | retire(u8)
  | reinstate(u8)
  | resize(u8, u8)
  | lend(u8, u8)  // A disk goes away, and comes back with something on it.
  | back_up
  | restore

fn take_step(step: Step, label: Str, olga: TestClient, ann: TestClient) {
  match step {
    :upload(size) => expect send_file(ann, label, "x".repeat(size % 16)).status() is 201 | 507
    :delete => {
      listed = ann.get("/files")
      if listed.int_at("files.size") > 0 {
        expect ann.delete("/files/{listed.text_at("files.0.id")}").status() == 204
      }
    }
    :retire(at) => order(olga, "/disks/{names[at % 3]}/retire")
    :reinstate(at) => order(olga, "/disks/{names[at % 3]}/reinstate")
    :resize(at, amount) => {
      (disk, capacity) = (names[at % 3], 1 + Int(amount) % 40)
      was = olga.get("/disks")
      held = was.int_at("disks.{at % 3}.used") + strays_on(disk).values().sum()
      is_too_small = capacity < held and capacity < was.int_at("disks.{at % 3}.capacity")
      reply = olga.patch("/disks/{disk}", json.object().put("capacity", capacity).finish())
      expect reply.status() == if is_too_small { 409 } else { 200 }
    }
    :lend(at, size) => {
      disk = names[at % 3]
      unmount(disk)
      expect olga.get("/disks").json_at("disks.{at % 3}.is_online") == "false"
      write_file("{unmounted_folder(disk)}/junk-{label}", "?".repeat(size % 24))
      mount(disk)
    }
    :back_up => back_up()
    :restore => restore()
  }
}

test "after any run of steps, each stray is shown, keeps its room and keeps its disk from retiring" (
  steps: [Step; 24],
) {
  set_time_limit(5m)
  with_server(() => {
    olga = with_disks(names.map(name => (name[..], 30)))
    ann = sign_up("ann")
    back_up()
    for i, step in steps {
      before = names.map(disk => contents_of(disk))
      strays_before = names.map(disk => strays_on(disk))
      take_step(step, "{i}", olga, ann)
      wait(3s)

      listed = olga.get("/disks")
      for at, disk in names {
        (now, strays) = (contents_of(disk), strays_on(disk))
        expect standing(olga, at).ends_with(" {strays.size} {strays.values().sum()}")
        expect strays.is_empty() or listed.text_at("disks.{at}.status") != "retired"
        for name, size in strays_before[at] {
          expect now.get(name) == size or ann.get("/files/{name}/content").status() == 200
        }

        if now.any((name, _) => not before[at].has(name) and not strays.has(name)) {
          expect now.values().sum() <= listed.int_at("disks.{at}.capacity")
        }
      }
    }
  })
}

test "a copy that's under way isn't written past the strays that its disk comes back with" {
  (is_move, junk) = (each(false, true), each(0, 1))
  size = 8 << 20
  with_server(() => {
    olga = with_disks([("a1", size), ("b1", size)])
    ann = sign_up("ann")
    if is_move { expect send_file(ann, "x", "x".repeat(size)).status() == 201 }
    order(olga, "/disks/a1/retire")
    _ = tasks.all(
      () => {
        _ = with_disks([("c1", size)])
        if not is_move {
          reply = send_file(ann.with_slow_body(4s), "x", "x".repeat(size))
          expect reply.status() == if junk == 0 { 201 } else { 507 }
        }
      },
      () => {
        while contents_of("c1").is_empty() { _ = tasks.sleep(100us) }
        write_file(copy_path("c1", "junk"), "?".repeat(junk))
        unmount("c1")
        _ = olga.get("/disks")
        mount("c1")
        expect of_each_disk(olga, "stray_bytes")[2] == junk and bytes_on("c1") < size
      },
    )

    expect consistently(70s, () => bytes_on("c1") <= size)
    expect bytes_on("c1") == if junk == 0 { size } else { junk }
  })
}

test "a restore revives a token, and a later upload is left as strays that aren't a risk" {
  with_server(() => {
    olga = with_disks([("a1", 100), ("b1", 100)])
    ann = sign_up("ann")
    back_up()
    expect send_file(ann, "x", "hello").status() == 201
    expect ann.post("/logout", "").status() == 204 and ann.get("/files").status() == 401

    restore()
    expect ann.get("/files").int_at("files.size") == 0 and olga.get("/risks").int_at("count") == 0
    expect standing(olga, 0) == "active 0 1 5" and standing(olga, 1) == "active 0 1 5"
  })
}
