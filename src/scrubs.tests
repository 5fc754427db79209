import server/scenarios {
  TestClient, becomes_true, checkpoint, kill, move_clock, power_loss, start, wait, write_file,
}
import ./helpers { copy_path }
import ./scenes {
  Harm, disks_with, harm, health, log_in, mount, of_each_disk, order, send_file, sign_up, unmount,
  with_disks, with_hello, with_server,
}

with scenarios

pub fn begin(operator: TestClient) { expect operator.post("/scrub", "").status() == 202 }

fn is_running(operator: TestClient) -> Bool {
  operator.get("/scrub").json_at("is_running") == "true"
}

// How many copies were checked, damaged and skipped, and how many files are left.
fn progress(operator: TestClient) -> List<Int> {
  shown = operator.get("/scrub")
  ["checked", "damaged", "skipped", "files_left"].map(field => shown.int_at(field))
}

pub fn await_end(operator: TestClient) -> List<Int> {
  expect becomes_true(2m, () => not is_running(operator))
  expect operator.get("/scrub").json_at("finished_at") != "null"
  progress(operator)
}

pub fn scrub(operator: TestClient) -> List<Int> {
  begin(operator)
  await_end(operator)
}

// Runs a scene in which the mover is paused, and Ann has files of one byte on a1 and b1. The scene
// is given their ids in order.
fn with_files(count: Size, setting: Str, scene: fn(TestClient, TestClient, [Text])) {
  with_server(() => {
    olga = with_disks([("a1", 100), ("b1", 100)])
    start([setting])
    order(olga, "/plan/pause")
    ann = sign_up("ann")
    scene(olga, ann, List.filled_by(count, i => send_file(ann, "{i}", "x").text_at("id")).sorted())
  })
}

test "before the first scrub there's nothing to show or stop, and only an operator may ask" {
  with_files(0, "BATCH_MOVES=1", (olga, ann, _) => {
    order(olga, "/scrub/stop")
    expect olga.get("/scrub").body
      == `{"is_running":false,"started_at":null,"finished_at":null,"files_left":0,"checked":0,"damaged":0,"skipped":0}`
    for reply in [ann.get("/scrub"), ann.post("/scrub", ""), ann.post("/scrub/stop", "")] {
      expect reply.status() == 403
    }

    expect scrub(olga) == [0, 0, 0, 0]
    order(olga, "/scrub/stop")
    expect olga.get("/scrub").json_at("finished_at") != "null"
  })
}

test "a scrub finds any kind of damage, which is counted once and then repaired" {
  how = each(Harm.all)
  with_hello((olga, ann, id) => {
    harm("a1", id, how)
    expect health(ann, id) == "good good 2"
    for _ in 0..2 {
      expect scrub(olga) == [2, 1, 0, 0]
      kill()
      start([])
      expect progress(olga) == [2, 1, 0, 0] and health(ann, id) == "damaged good 1"
      expect olga.get("/risks").int_at("count") == 1 and olga.get("/plan").int_at("move_count") == 1
      expect ann.with_header("range", "bytes=0-0").get("/files/{id}/content").body == "h"
    }

    order(olga, "/plan/resume")
    wait(1s)
    expect scrub(olga) == [2, 0, 0, 0] and disks_with(id, "hello") == ["a1", "b1"]
    expect of_each_disk(olga, "damage_found") == [1, 0]
  })
}

test "a scrub marks every copy of a lost file, and clears the mark of one that's been put right" {
  with_hello((olga, ann, id) => {
    for disk in ["a1", "b1"] { harm(disk, id, :changed) }
    expect scrub(olga) == [2, 2, 0, 0] and olga.get("/risks").int_at("unreadable_count") == 1
    write_file(copy_path("b1", id), "hello")
    expect scrub(olga) == [2, 1, 0, 0] and health(ann, id) == "damaged good 1"
  })
}

test "a scrub skips offline copies, and nothing is marked or moved for that" {
  with_files(3, "BATCH_MOVES=100", (olga, _, _) => {
    unmount("b1")
    expect scrub(olga) == [3, 0, 3, 0] and olga.get("/plan").int_at("move_count") == 0
    mount("b1")
    expect olga.get("/risks").int_at("count") == 0 and of_each_disk(olga, "damage_found") == [0, 0]
  })
}

test "a scrub keeps to either limit on a batch, even if that parts a file's copies" {
  with_files(4, each("BATCH_MOVES=3", "BATCH_BYTES=3"), (olga, _, _) => {
    begin(olga)
    wait(500ms)
    for expected in [[3, 0, 0, 3], [6, 0, 0, 1], [8, 0, 0, 0]] {
      expect progress(olga) == expected
      wait(1s)
    }
  })
}

test "a scrub goes on after a kill, and stopping one keeps its marks" {
  with_files(50, "BATCH_MOVES=10", (olga, _, ids) => {
    for at in [0, 14, 15, 16, 49] { write_file(copy_path("a1", ids[at]), "?") }
    begin(olga)
    began = started_at(olga)
    wait(1s)
    begin(olga)
    expect becomes_true(10s, () => progress(olga)[0] >= 30)
    wait(each(0ms, 1s))
    kill()
    start([])
    expect await_end(olga) == [100, 5, 0, 0] and started_at(olga) == began

    begin(olga)
    wait(1.5s)
    order(olga, "/scrub/stop")
    stopped = olga.get("/scrub")
    expect stopped.json_at("is_running") == "false" and stopped.json_at("finished_at") == "null"
    start([])
    wait(30s)
    expect olga.get("/scrub").body == stopped.body and olga.get("/risks").int_at("count") == 5
  })
}

test "a batch of a stopped scrub isn't added to the next one" {
  delay = 10ms * each(0..8)
  with_files(10, "BATCH_MOVES=100", (olga, _, _) => {
    begin(olga)
    wait(delay)
    order(olga, "/scrub/stop")
    expect scrub(olga) == [20, 0, 0, 0]
  })
}

test "a scrub leaves out the files that come or go meanwhile, and follows those that move" {
  with_files(10, "BATCH_MOVES=5", (olga, ann, ids) => {
    begin(olga)
    wait(500ms)
    expect progress(olga) == [5, 0, 0, 8]
    later = List.filled_by(3, i => send_file(ann, "later {i}", "y").text_at("id"))
    for id in [ids[0], ids[2], ids[9], later[0]] {
      expect ann.delete("/files/{id}").status() == 204
    }

    expect progress(olga) == [5, 0, 0, 6]

    _ = with_disks([("a2", 100)])
    order(olga, "/disks/a1/retire")
    order(olga, "/plan/resume")
    expect await_end(olga) == [17, 0, 0, 0] and of_each_disk(olga, "damage_found") == [0, 0, 0]
  })
}

test "a file that's deleted as a scrub reads it gives its room back when the read ends" {
  size = 4 << 20
  with_server(() => {
    olga = with_disks([("a1", size), ("b1", size)])
    ann = sign_up("ann")
    id = send_file(ann, "x", "#".repeat(size)).text_at("id")
    begin(olga)
    wait(20ms)
    expect ann.delete("/files/{id}").status() == 204 and of_each_disk(olga, "used").sum() == size
    expect await_end(olga) == [1, 0, 0, 0] and of_each_disk(olga, "used") == [0, 0]
  })
}

test "a scrub's progress doesn't have the mover try a failing move any sooner" {
  with_files(10, "BATCH_MOVES=1", (olga, ann, ids) => {
    for disk in ["a1", "b1"] { write_file(copy_path(disk, ids[9]), "?") }
    expect ann.get("/files/{ids[9]}/content").status() == 503
    order(olga, "/plan/resume")
    wait(5s)
    since = checkpoint()
    begin(olga)
    wait(15s)
    expect not since.was_logged(ids[9])
  })
}

test "with no request made, damage is found and repaired" {
  with_hello((olga, _, id) => {
    order(olga, "/plan/resume")
    start(["SCRUB_SECONDS=2"])
    wait(5s)
    harm("a1", id, :changed)
    expect becomes_true(3s, () => disks_with(id, "hello") == ["a1", "b1"])
  })
}

fn started_at(operator: TestClient) -> Text { operator.get("/scrub").json_at("started_at") }

type Last = never_begun | finished | stopped

test "a scrub starts by itself after the first start or the last scrub's end, despite restarts" {
  last = each(Last.all)
  with_files(2, "BATCH_MOVES=1", (olga, _, _) => {
    if last is not :never_begun {
      wait(50s)
      begin(olga)
      if last is :finished { _ = await_end(olga) } else { order(olga, "/scrub/stop") }
    }

    before = started_at(olga)
    wait(50s)
    order(olga, "/scrub/stop")
    start(["SCRUB_SECONDS=100"])
    wait(45s)
    expect started_at(olga) == before
    wait(6s)
    expect started_at(olga) != before
  })
}

test "the wait is 30 days unless it's set, and 0 means never" {
  (setting, is_started) =
    each(("COPIES=2", true), ("SCRUB_SECONDS=0", false), ("SCRUB_SECONDS={1 << 50}", false))
  with_files(1, setting, (_, _, _) => {
    move_clock(719h)
    wait(2m)
    expect started_at(log_in("olga")) == "null"
    move_clock(1h)
    wait(2m)
    expect (started_at(log_in("olga")) != "null") == is_started
  })
}

test "whatever fails during a scrub, it counts each copy once, and misses no damage" {
  set_time_limit(5m)
  with_files(2, "BATCH_MOVES=3", (olga, ann, ids) => {
    write_file(copy_path("a1", ids[0]), "?")
    begin(olga)
    simulate(() => wait(100ms))
    power_loss()
    start([])
    found = await_end(olga)
    expect found[0] + found[2] == 4 and found[3] == 0
    expect found[2] > 0 or health(ann, ids[0]).starts_with("damaged")
  })
}
