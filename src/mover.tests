import io
import random
import sim
import server/scenarios {
  TestClient, becomes_true, close, read_file, start, wait, write, write_file,
}
import ./helpers { copy_path, io_path }
import ./scenes {
  bytes_on, declare_disk, disk_statuses, disks_with, headers_of, health, is_accounted_for, mark,
  mount, order, send_file, sign_up, unmount, with_disks, with_server,
}

with scenarios

// Uploads files of 5 bytes, and returns their ids.
fn send_files(member: TestClient, count: Size) -> List<Text> {
  List.filled_by(count, i => send_file(member, "{i}", "hello").text_at("id"))
}

fn is_settled(operator: TestClient) -> Bool {
  operator.get("/plan").int_at("move_count") == 0 and is_accounted_for(operator)
}

test "a retired disk is drained in batches, which an operator can pause" {
  with_server(() => {
    olga = with_disks([("a1", 100), ("b1", 100)])
    start(["BATCH_MOVES=2"])
    ann = sign_up("ann")
    ids = send_files(ann, 7)
    order(olga, "/disks/a1/retire")
    expect declare_disk(olga, "a2", "a", 100).status() == 201
    wait(1.5s)
    expect bytes_on("a2") == 20

    order(olga, "/plan/pause")
    start([])
    wait(2m)
    expect bytes_on("a2") == 20 and olga.get("/disks").text_at("disks.0.status") == "draining"

    order(olga, "/plan/resume")
    expect becomes_true(3s, () => is_settled(olga))
    expect olga.get("/disks").text_at("disks.0.status") == "retired" and bytes_on("a1") == 0
    for id in ids {
      expect disks_with(id, "hello") == ["a2", "b1"]
      expect ann.get("/files/{id}/content").body == "hello"
    }
  })
}

test "the mover keeps to the limit on a batch's bytes" {
  with_server(() => {
    olga = with_disks([("a1", 100), ("b1", 100)])
    start(["BATCH_BYTES=14"])
    _ = send_files(sign_up("ann"), 5)
    order(olga, "/disks/a1/retire")
    expect declare_disk(olga, "a2", "a", 100).status() == 201
    wait(500ms)
    for moved in [10, 20, 25] {
      expect bytes_on("a2") == moved
      wait(1s)
    }
  })
}

test "a new disk takes its share, and no more than fits" {
  with_server(() => {
    olga = with_disks([("a1", 100), ("b1", 100)])
    ids = send_files(sign_up("ann"), 20)
    expect declare_disk(olga, "c1", "c", 52).status() == 201
    expect becomes_true(5s, () => is_settled(olga))
    expect 20 <= bytes_on("c1") <= 50
    for id in ids { expect disks_with(id, "hello").size == 2 }
  })
}

test "a file with nowhere to go stays and is reported, and moves once there's room" {
  with_server(() => {
    olga = with_disks([("a1", 100), ("b1", 100)])
    ann = sign_up("ann")
    ids = send_files(ann, 2)
    order(olga, "/disks/a1/retire")
    expect declare_disk(olga, "a2", "a", 9).status() == 201
    wait(5s)

    plan = olga.get("/plan")
    stuck = plan.text_at("stuck.0.file")
    expect plan.int_at("stuck_count") == 1 and disks_with(stuck, "hello") == ["a1", "b1"]

    expect ann.delete("/files/{if ids[0] == stuck { ids[1] } else { ids[0] }}").status() == 204
    wait(65s)
    expect disks_with(stuck, "hello") == ["a2", "b1"]
  })
}

test "copies that turn out to share an enclosure are parted" {
  with_server(() => {
    olga = with_disks([("a1", 100), ("b1", 100)])
    ann = sign_up("ann")
    id = send_files(ann, 1)[0]
    expect olga.patch("/disks/b1", `{"enclosure":"a"}`).status() == 200
    expect olga.get("/plan").text_at("stuck.0.cause") == "shared_enclosure"

    expect declare_disk(olga, "c1", "c", 5).status() == 201
    wait(5s)
    expect ann.get("/files/{id}").int_at("protection") == 2
    expect disks_with(id, "hello").has("c1") and disks_with(id, "hello").size == 2
  })
}

test "an upload that ends on a retiring disk is moved too" {
  with_server(() => {
    olga = with_disks([("a1", 100), ("b1", 100)])
    ann = sign_up("ann").with_slow_body(5s)
    (ids, _) = tasks.all(
      () => send_files(ann, 1),
      () => {
        wait(1s)
        expect olga.post("/disks/a1/retire", "").text_at("status") == "draining"
        expect declare_disk(olga, "a2", "a", 100).status() == 201
      },
    )

    wait(65s)
    expect disks_with(ids[0], "hello") == ["a2", "b1"]
  })
}

test "a disk that goes offline during a drain isn't charged for the rest of the plan" {
  with_server(() => {
    olga = with_disks([("a1", 100), ("b1", 100)])
    start(["BATCH_MOVES=1"])
    _ = send_files(sign_up("ann"), 4)
    order(olga, "/disks/a1/retire")
    expect declare_disk(olga, "a2", "a", 100).status() == 201
    wait(500ms)
    unmount("a2")
    wait(10s)
    expect olga.get("/disks").int_at("disks.1.used") == 5
  })
}

test "whenever a disk goes offline, no kind of move takes room on it until it's back" {
  (cause, delay) = (each(planner.Cause.all), each(0ms, 10ms, 30ms, 500ms))
  with_server(() => {
    olga = with_disks([("a1", 100), ("b1", 100)])
    start(["BATCH_MOVES=3"])
    ann = sign_up("ann")
    ids = send_files(ann, 6)
    match cause {
      :damaged => {
        expect olga.patch("/disks/a1", `{"capacity":30}`).status() == 200
        for id in ids { mark(ann, "a1", id) }
      }
      :retiring => order(olga, "/disks/a1/retire")
      :shared_enclosure => expect olga.patch("/disks/b1", `{"enclosure":"a"}`).status() == 200
      :rebalance => {}
    }

    expect declare_disk(olga, "c1", "c", 1 << 40).status() == 201
    wait(delay)
    held = bytes_on("c1")
    unmount("c1")
    wait(10s)
    expect olga.get("/disks").int_at("disks.2.used") <= held + 5  // One move may be under way.

    mount("c1")
    wait(65s)
    expect bytes_on("c1") == 30 and is_settled(olga)
  })
}

// Runs a scene in which the mover is paused, with 100 s of rebalancing to do from b1 to b2. The
// only other room is on a1, for one byte.
fn with_long_rebalancing(scene: fn(TestClient, TestClient)) {
  with_server(() => {
    olga = with_disks([("b1", 1_000), ("c1", 500)])
    start(["BATCH_MOVES=1"])
    order(olga, "/plan/pause")
    ann = sign_up("ann")
    _ = send_files(ann, 100)
    _ = with_disks([("a1", 1), ("b2", 1 << 40)])
    scene(olga, ann)
  })
}

test "an upload that ends on a retiring disk doesn't wait for rebalancing to finish" {
  with_long_rebalancing((olga, ann) => {
    (reply, _) = tasks.all(
      () => send_file(ann.with_slow_body(5s), "late", "x"),
      () => {
        wait(1s)
        order(olga, "/disks/a1/retire")
        expect declare_disk(olga, "a2", "a", 1).status() == 201
        order(olga, "/plan/resume")
      },
    )

    wait(65s)
    expect disks_with(reply.text_at("id"), "x") == ["a2", "b2"]
  })
}

test "a repair waits for no more than the batch that's under way" {
  is_draining = each(false, true)
  with_long_rebalancing((olga, ann) => {
    id = send_file(ann, "urgent", "x").text_at("id")
    expect olga.patch("/disks/a1", `{"capacity":2}`).status() == 200
    if is_draining { order(olga, "/disks/b1/retire") }
    order(olga, "/plan/resume")
    wait(5s)

    write_file(copy_path("b2", id), "?")
    unmount("a1")
    expect ann.get("/files/{id}/content").status() == 503
    mount("a1")
    wait(2s)
    expect disks_with(id, "x") == ["a1", "b2"] and bytes_on("b1") > 0
  })
}

test "while marks keep coming, a repair that keeps failing doesn't hold up the others" {
  with_server(() => {
    olga = with_disks([("a1", 1 << 40), ("b1", 1_000)])  // So a1's copies are tried first.
    start(["BATCH_MOVES=1"])
    ann = sign_up("ann")
    (jammed, ids) = (send_file(ann, "jammed", "123456").text_at("id"), send_files(ann, 40))
    io.remove(io_path("a1", jammed))
    write_file("{copy_path("a1", jammed)}/in-the-way", "")
    expect ann.get("/files/{jammed}/content").status() == 200
    for id in ids {
      write_file(copy_path("a1", id), "jello")
      expect ann.get("/files/{id}/content").status() == 200
      wait(500ms)
    }

    expect ids.count(id => disks_with(id, "hello") == ["a1", "b1"]) >= 10
    expect olga.get("/plan").text_at("failing.0.fault") == "copy_failed"
  })
}

// Makes the next move of this file to this disk fail to create its copy. It then clears this away.
fn obstruct(disk: Str, id: Str) { io.make_folders(io_path(disk, id)) }

type Holdup = no_room | target_offline | no_good_copy | write_fails

test "whatever held up a move off a retiring disk, rebalancing delays it by a minute at most" {
  holdup = each(Holdup.all)
  with_long_rebalancing((olga, ann) => {
    id = send_file(ann, "urgent", "x").text_at("id")
    order(olga, "/disks/a1/retire")
    expect declare_disk(olga, "a2", "a", 1).status() == 201
    filler = send_file(ann, "filler", if holdup is :no_room { "y" } else { "" }).text_at("id")
    match holdup {
      :no_room => {}
      :target_offline => unmount("a2")
      :no_good_copy => for disk in ["a1", "b2"] { write_file(copy_path(disk, id), "?") }
      :write_fails => obstruct("a2", id)
    }

    order(olga, "/plan/resume")
    wait(5s)
    expect bytes_on("a1") == 1
    match holdup {
      :no_room => expect ann.delete("/files/{filler}").status() == 204
      :target_offline => mount("a2")
      :no_good_copy => write_file(copy_path("b2", id), "x")
      :write_fails => {}
    }

    wait(60s)
    expect disks_with(id, "x") == ["a2", "b2"] and bytes_on("b1") > 0
  })
}

test "moves that keep failing, for over a minute a try, don't hold up rebalancing for ever" {
  with_long_rebalancing((olga, ann) => {
    // Each of these has two damaged copies, and so two moves.
    expect olga.patch("/disks/a1", `{"capacity":70}`).status() == 200
    for i in 0..35 {
      id = send_file(ann, "lost {i}", "x").text_at("id")
      for disk in ["a1", "b2"] { write_file(copy_path(disk, id), "?") }
    }

    order(olga, "/disks/a1/retire")
    expect declare_disk(olga, "a2", "a", 70).status() == 201
    order(olga, "/plan/resume")
    wait(5m)
    expect bytes_on("b1") == 0 and olga.get("/plan").int_at("failing_count") == 70
  })
}

// Runs a scene in which Ann's one file is on a1 and b1, and is planned to go from a1 to a2 as soon
// as the operator resumes the mover.
fn with_planned_move(scene: fn(TestClient, TestClient, Str)) {
  with_server(() => {
    olga = with_disks([("a1", 100), ("b1", 100)])
    ann = sign_up("ann")
    id = send_files(ann, 1)[0]
    order(olga, "/plan/pause")
    order(olga, "/disks/a1/retire")
    expect declare_disk(olga, "a2", "a", 5).status() == 201
    scene(olga, ann, id)
  })
}

test "a damaged copy isn't passed on" {
  with_planned_move((olga, _, id) => {
    write_file(copy_path(each("a1", "b1"), id), "jello")
    order(olga, "/plan/resume")
    wait(5s)
    expect disks_with(id, "hello").has("a2") and bytes_on("a1") == 0
  })
}

test "a dead disk is drained from the other copies" {
  with_planned_move((olga, _, id) => {
    unmount("a1")
    order(olga, "/plan/resume")
    wait(5s)
    expect disks_with(id, "hello") == ["a2", "b1"]
    disks = olga.get("/disks")
    expect disks.text_at("disks.0.status") == "retired" and disks.int_at("disks.0.used") == 5
  })
}

test "with room for one of a file's two retiring copies, the dead one is replaced" {
  with_server(() => {
    olga = with_disks([("a1", 1_000), ("b1", 1_000)])
    ann = sign_up("ann")
    ids = send_files(ann, 40)
    order(olga, "/plan/pause")
    unmount("a1")
    for disk in ["a1", "b1"] { order(olga, "/disks/{disk}/retire") }
    _ = with_disks([("c1", 1_000)])

    plan = olga.get("/plan")
    expect plan.int_at("move_count") == 40 and plan.int_at("stuck_count") == 40
    for i in 0..40 {
      expect plan.text_at("moves.{i}.from") == "a1" and plan.text_at("moves.{i}.to") == "c1"
      expect plan.text_at("stuck.{i}.disk") == "b1"
      expect plan.text_at("stuck.{i}.obstacle") == "no_separate_enclosure"
    }

    order(olga, "/plan/resume")
    wait(10s)
    for id in ids {
      expect disks_with(id, "hello") == ["b1", "c1"] and health(ann, id) == "good good 2"
    }

    expect disk_statuses(olga) == ["retired", "draining", "active"]
    _ = with_disks([("d1", 1_000)])
    wait(10s)
    for id in ids { expect disks_with(id, "hello") == ["c1", "d1"] }
  })
}

test "whenever a disk dies in a drain, each file that hasn't moved yet ends up fully protected" {
  (dead, delay) = (each("a1", "b1"), each(0ms, 500ms, 2.5s))
  with_server(() => {
    olga = with_disks([("a1", 100), ("b1", 100)])
    start(["BATCH_MOVES=2"])
    ann = sign_up("ann")
    ids = send_files(ann, 14)
    for disk in ["a1", "b1"] { order(olga, "/disks/{disk}/retire") }
    if delay == 0ms { unmount(dead) }
    _ = with_disks([("c1", 100)])
    wait(delay)

    waiting = ids.filter(id => not disks_with(id, "hello").has("c1"))
    if delay > 0ms { unmount(dead) }
    wait(10s)
    expect waiting.size >= 8
    for id in waiting { expect health(ann, id) == "good good 2" }
  })
}

test "a file with no good copy is reported, and left until it has one" {
  with_planned_move((olga, _, id) => {
    write_file(copy_path("a1", id), "jello")
    unmount("b1")
    order(olga, "/plan/resume")
    wait(5s)
    expect olga.get("/plan").text_at("failing.0.fault") == "no_good_copy"
    expect bytes_on("a1") == 5 and bytes_on("a2") == 0

    mount("b1")
    wait(65s)
    expect disks_with(id, "hello") == ["a2", "b1"]
      and olga.get("/plan").int_at("failing_count") == 0
  })
}

fn damage(id: Str, size: Size) {
  for disk in ["a1", "b1"] { write_file(copy_path(disk, id), "?".repeat(size)) }
}

test "a file with no good copy doesn't keep a sound one from the room" {
  with_server(() => {
    olga = with_disks([("a1", 100), ("b1", 100)])
    ann = sign_up("ann")
    damage(send_file(ann, "lost", "123456").text_at("id"), 6)
    sound = send_file(ann, "sound", "hello").text_at("id")
    order(olga, "/disks/a1/retire")
    expect declare_disk(olga, "a2", "a", 10).status() == 201
    wait(65s)
    expect disks_with(sound, "hello") == ["a2", "b1"]
  })
}

test "whichever files are lost, a sound one is left behind only if it doesn't fit" (seed: u64) {
  set_time_limit(5m)
  with_server(() => {
    olga = with_disks([("a1", 100), ("b1", 100)])
    ann = sign_up("ann")
    var rng = random.new(seed), sound = List<(Text, Text)>()
    for i in 0..6 {
      contents = "x".repeat(1 + rng.below(10))
      id = send_file(ann, "{i}", contents).text_at("id")
      if rng.below(2) == 0 { damage(id, contents.size) } else { sound.push((id, contents)) }
    }

    capacity = 5 + rng.below(20)
    order(olga, "/disks/a1/retire")
    expect declare_disk(olga, "a2", "a", capacity).status() == 201
    wait(6m)  // Each plan may find just one more that's lost.

    for (id, contents) in sound {
      expect disks_with(id, contents) == ["a2", "b1"] or bytes_on("a2") + contents.size > capacity
    }
  })
}

test "a file that was only out of reach doesn't wait for ever behind one that's lost" {
  with_server(() => {
    olga = with_disks([("a1", 100), ("b1", 100)])
    ann = sign_up("ann")
    damage(send_file(ann, "lost", "123456").text_at("id"), 6)
    sound = send_file(ann, "sound", "hello").text_at("id")
    for disk in ["a1", "b1"] { unmount(disk) }
    order(olga, "/disks/a1/retire")
    expect declare_disk(olga, "a2", "a", 10).status() == 201
    wait(65s)

    mount("b1")
    wait(2m)
    expect disks_with(sound, "hello") == ["a2", "b1"]
  })
}

type Fate = sound | lost | lost_for_a_while

test "whichever files are or were lost, room for one goes to a file that can use it" {
  fates = [each(Fate.all), each(Fate.all), each(Fate.all)]
  with_server(() => {
    olga = with_disks([("a1", 100), ("b1", 100)])
    ann = sign_up("ann")
    contents = ["123456", "12345", "1234"]
    ids = contents.map(text => send_file(ann, text, text).text_at("id"))
    for i, id in ids {
      if fates[i] is not :sound { damage(id, contents[i].size) }
    }

    order(olga, "/disks/a1/retire")
    expect declare_disk(olga, "a2", "a", 6).status() == 201
    wait(10m)
    for i, id in ids {
      if fates[i] is :lost_for_a_while { write_file(copy_path("b1", id), contents[i]) }
    }

    wait(4m)  // Each plan tries just one of them.
    expect (bytes_on("a2") > 0) == fates.any(fate => fate is not :lost)
  })
}

test "the old copy stays if the new one reads back wrong" {
  with_planned_move((olga, _, id) => {
    _ = tasks.all(
      () => order(olga, "/plan/resume"),
      () => {
        await_copy("a2", id)
        write_file(copy_path("a2", id), "jello")
      },
    )

    wait(5s)
    expect olga.get("/plan").text_at("failing.0.fault") == "mismatch"
    expect disks_with(id, "hello") == ["a1", "b1"]
      and bytes_on("a2") == 0
      and is_accounted_for(olga)
  })
}

test "a healthy disk isn't blamed for a move that failed on another" {
  with_planned_move((olga, _, id) => {
    obstruct("a2", id)
    order(olga, "/plan/resume")
    wait(5s)
    expect olga.get("/plan").text_at("failing.0.fault") == "copy_failed"

    order(olga, "/plan/pause")
    order(olga, "/disks/a2/retire")
    expect declare_disk(olga, "c1", "c", 100).status() == 201
    plan = olga.get("/plan")
    expect plan.text_at("moves.0.to") == "c1" and plan.int_at("failing_count") == 0
  })
}

test "once a move has a new target, it's shown as failing only if its source is at fault" {
  fault = each(Fault.all)
  with_planned_move((olga, _, id) => {
    _ = tasks.all(
      () => match fault {
        :no_good_copy => damage(id, 5)
        :target_busy => {
          head = "POST /files?name=cut HTTP/1.1\r\n{headers_of("ann")}content-length: 5\r\n\r\n"
          _ = write("cut", head, 3s)
          close("cut")
        }
        :copy_failed => obstruct("a2", id)
        :mismatch => {
          await_copy("a2", id)
          write_file(copy_path("a2", id), "jello")
        }
      },
      () => {
        wait(1s)
        order(olga, "/plan/resume")
      },
    )

    wait(15s)
    order(olga, "/plan/pause")
    expect olga.get("/plan").text_at("failing.0.fault") == fault.name

    expect declare_disk(olga, "c1", "c", 1 << 40).status() == 201
    plan = olga.get("/plan")
    expect plan.text_at("moves.0.to") == "c1"
    expect (plan.int_at("failing_count") > 0) == (fault is :no_good_copy)
  })
}

// Returns once the mover has written this copy, and before it has synced it and read it back.
fn await_copy(disk: Str, id: Str) {
  while read_file(copy_path(disk, id)) != "hello" { _ = tasks.sleep(100us) }
}

test "a file that's deleted in the middle of its move leaves nothing behind" {
  with_planned_move((olga, ann, id) => {
    simulate(only: [], () => {
      _ = tasks.all(
        () => order(olga, "/plan/resume"),
        () => {
          _ = tasks.sleep(2ms * Sim.below(20))
          expect ann.delete("/files/{id}").status() == 204
        },
      )
    })

    wait(15s)
    expect disks_with(id, "hello").is_empty() and is_accounted_for(olga)
  })
}

test "a move waits for room that an upload has taken since the plan was made" {
  with_planned_move((olga, ann, id) => {
    _ = tasks.all(
      () => send_file(ann.with_slow_body(10s), "late", "12345"),
      () => {
        wait(1s)
        order(olga, "/plan/resume")
        wait(1s)
        expect olga.get("/plan").text_at("failing.0.fault") == "target_busy"
      },
    )

    expect olga.get("/plan").text_at("stuck.0.file") == id and bytes_on("a2") == 5
  })
}
