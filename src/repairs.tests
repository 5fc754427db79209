// Tests of how the whole server repairs marked copies.
import tasks
import server/scenarios {
  close, power_loss, TestClient, becomes_true, consistently, kill, read_file, start, wait,
  write_file,
}
import ./helpers { change_byte, copy_path }
import ./scenes {
  Harm, bytes_on, disks_with, find_damage, harm, headers_of, health, is_accounted_for, mark, mount,
  of_each_disk, order, rest_of_download, send_file, sign_up, stall_download, unmount, with_disks,
  with_hello, with_server,
}
import ./scrubs { begin }

with scenarios

fn moves(operator: TestClient) -> List<Text> {
  plan = operator.get("/plan")
  List.filled_by(Size(plan.int_at("moves.size")), i => {
    ["from", "to", "size", "cause"]
      .map(field => plan.json_at("moves.{i}.{field}").replace("\"", ""))
      .join(" ")
  })
}

fn set_capacity(operator: TestClient, disk: Str, capacity: Int) {
  expect operator.patch("/disks/{disk}", "\{\"capacity\":{capacity}}").status() == 200
}

test "a store of two disks heals, once the mover is resumed" {
  how = each(Harm.all)
  with_hello((olga, ann, id) => {
    harm("a1", id, how)
    find_damage(ann, "a1", id)
    kill()
    start([])
    wait(2m)
    expect health(ann, id) == "damaged good 1" and moves(olga) == ["a1 a1 5 damaged"]

    order(olga, "/plan/resume")
    wait(1s)
    expect disks_with(id, "hello") == ["a1", "b1"] and health(ann, id) == "good good 2"
    expect of_each_disk(olga, "used") == [5, 5] and is_accounted_for(olga)
    expect of_each_disk(olga, "strays") == [0, 0] and of_each_disk(olga, "damage_found") == [1, 0]
    expect olga.get("/risks").int_at("count") == 0 and moves(olga).is_empty()
  })
}

test "an idle mover takes up a repair at once" {
  with_hello((olga, ann, id) => {
    order(olga, "/plan/resume")
    wait(5s)
    for _ in 0..2 {
      // Only the copy that's tried first is found.
      for disk in ["a1", "b1"] {
        harm(disk, id, :changed)
        expect ann.get("/files/{id}/content").body == "hello"
        wait(2s)
        expect health(ann, id) == "good good 2"
        write_file(copy_path(disk, id), "hello")
      }
    }

    expect of_each_disk(olga, "damage_found").sum() == 2
  })
}

test "a damaged copy with nowhere to go stays and is reported, until a disk has room" {
  is_raised = each(false, true)
  with_hello((olga, ann, id) => {
    set_capacity(olga, "a1", 9)
    harm("a1", id, :changed)
    find_damage(ann, "a1", id)
    order(olga, "/plan/resume")
    wait(5s)
    plan = olga.get("/plan")
    expect plan.text_at("stuck.0.cause") == "damaged"
      and plan.text_at("stuck.0.obstacle") == "no_room"
    expect disks_with(id, "jello") == ["a1"]

    if is_raised { set_capacity(olga, "a1", 10) } else { _ = with_disks([("c1", 100)]) }
    wait(5s)
    expect health(ann, id) == "good good 2" and disks_with(id, "jello").is_empty()
    expect is_accounted_for(olga) and (not is_raised or disks_with(id, "hello") == ["a1", "b1"])
  })
}

test "with no intact copy nothing is overwritten, even from a stray, until one is put right" {
  with_hello((olga, ann, id) => {
    write_file(copy_path("a1", id), "jello")
    write_file(copy_path("b1", id), "hellp")
    write_file(copy_path("a1", "{id}.new"), "hello")
    start([])
    expect ann.get("/files/{id}/content").status() == 503
    order(olga, "/plan/resume")
    wait(70s)
    expect olga.get("/plan").text_at("failing.0.fault") == "no_good_copy"
    expect disks_with(id, "jello") == ["a1"] and disks_with(id, "hellp") == ["b1"]
    expect of_each_disk(olga, "strays") == [1, 0]

    write_file(copy_path("b1", id), "hello")
    is_downloaded = each(false, true)
    if is_downloaded { expect ann.get("/files/{id}/content").body == "hello" }
    wait(if is_downloaded { 5s } else { 65s })
    expect disks_with(id, "hello") == ["a1", "b1"] and health(ann, id) == "good good 2"
    expect of_each_disk(olga, "damage_found") == [1, 1] and of_each_disk(olga, "strays") == [0, 0]
  })
}

test "a repair goes before a larger move off the same retiring disk" {
  with_hello((olga, ann, id) => {
    other = send_file(ann, "other", "x".repeat(20)).text_at("id")
    mark(ann, "a1", id)
    _ = with_disks([("c1", 100)])
    order(olga, "/disks/a1/retire")
    expect moves(olga) == ["a1 c1 5 damaged", "a1 c1 20 retiring"]

    order(olga, "/plan/resume")
    wait(5s)
    expect olga.get("/disks").text_at("disks.0.status") == "retired"
    expect disks_with(id, "hello") == ["b1", "c1"]
      and disks_with(other, "x".repeat(20)) == ["b1", "c1"]
  })
}

test "whatever fails during a repair, the disk has the old copy or the new, and isn't overfilled" {
  set_time_limit(5m)
  with_hello((olga, ann, id) => {
    set_capacity(olga, "a1", 10)
    harm("a1", id, :changed)
    find_damage(ann, "a1", id)
    simulate(() => {
      _ = tasks.all(
        () => olga.post("/plan/resume", ""),
        () => for _ in 0..75 {
          expect is_whole_and_within(id, 10)
          _ = tasks.sleep(2ms)  // This is as long as one operation of the simulated disk.
        },
      )
    })

    power_loss()
    expect is_whole_and_within(id, 10)
    start([])
    order(olga, "/plan/resume")
    expect becomes_true(5s, () => health(ann, id) == "good good 2" and bytes_on("a1") == 5)
    wait(1s)
    expect disks_with(id, "hello") == ["a1", "b1"] and is_accounted_for(olga)
    expect of_each_disk(olga, "strays") == [0, 0]
  })
}

fn is_whole_and_within(id: Str, capacity: Int) -> Bool {
  old_or_new = read_file(copy_path("a1", id)) else return false
  spare = read_file(copy_path("a1", "{id}.new")) else ""
  old_or_new is "hello" | "jello" and old_or_new.size + spare.size <= capacity
}

test "a repair that's killed at any point is finished as soon as the server is back" {
  set_time_limit(5m)
  delay = 3ms * each(0..25)
  with_hello((olga, ann, id) => {
    set_capacity(olga, "a1", 10)
    harm("a1", id, :changed)
    find_damage(ann, "a1", id)
    order(olga, "/plan/resume")
    _ = tasks.sleep(delay)
    kill()
    expect is_whole_and_within(id, 10)

    start([])
    wait(2s)
    expect health(ann, id) == "good good 2" and disks_with(id, "hello") == ["a1", "b1"]
    expect of_each_disk(olga, "used") == [5, 5] and is_accounted_for(olga)
    expect of_each_disk(olga, "strays") == [0, 0] and of_each_disk(olga, "damage_found") == [1, 0]
  })
}

test "a read of the old copy doesn't hold the room of a repair that a crash cut short" {
  size = 4 << 20
  with_server(() => {
    olga = with_disks([("a1", 1 << 40), ("b1", size)])  // So a1's copy is read first.
    id = send_file(sign_up("ann"), "x", "#".repeat(size)).text_at("id")
    change_byte("a1", id, size - 1)
    begin(olga)
    while bytes_on("a1") == size { _ = tasks.sleep(1ms) }
    order(olga, "/scrub/stop")
    begin(olga)
    kill()
    expect read_file(copy_path("a1", "{id}.new")) is not none

    // The scrub opens the old copy as the server starts.
    start([])
    wait(5s)
    expect disks_with(id, "#".repeat(size)) == ["a1", "b1"]
  })
}

test "the old copy stays if its replacement reads back wrong" {
  with_hello((olga, ann, id) => {
    harm("a1", id, :changed)
    find_damage(ann, "a1", id)
    spare = copy_path("a1", "{id}.new")
    _ = tasks.all(
      () => order(olga, "/plan/resume"),
      () => {
        while read_file(spare) != "hello" { _ = tasks.sleep(100us) }
        write_file(spare, "hellp")
      },
    )

    wait(5s)
    expect olga.get("/plan").text_at("failing.0.fault") == "mismatch"
    expect disks_with(id, "jello") == ["a1"] and bytes_on("a1") == 5 and is_accounted_for(olga)
  })
}

test "a file that's deleted in the middle of its repair leaves nothing behind" {
  set_time_limit(5m)
  delay = 4ms * each(0..15)
  with_hello((olga, ann, id) => {
    mark(ann, "a1", id)
    order(olga, "/plan/resume")
    _ = tasks.sleep(delay)
    expect ann.delete("/files/{id}").status() == 204
    wait(25s)
    expect of_each_disk(olga, "used") == [0, 0] and is_accounted_for(olga)
  })
}

test "a replaced copy keeps its room until its own downloads end, and they don't mark the new one" {
  size = 1 << 20
  with_server(() => {
    olga = with_disks([("a1", 2 * size), ("b1", size)])
    ann = sign_up("ann")
    id = send_file(ann, "x", "#".repeat(size)).text_at("id")
    headers = headers_of("ann")
    order(olga, "/plan/pause")
    unmount("b1")
    stall_download("old", headers, id)
    wait(1s)
    mount("b1")

    change_byte("a1", id, size - 1)
    find_damage(ann, "a1", id)
    order(olga, "/plan/resume")
    wait(15s)
    expect health(ann, id) == "good good 2" and of_each_disk(olga, "used") == [2 * size, size]

    unmount("b1")
    stall_download("new", headers, id)
    expect rest_of_download("old").size < size
    wait(15s)
    expect health(ann, id) == "good offline 1" and of_each_disk(olga, "used") == [size, size]
    expect rest_of_download("new") == "#".repeat(size)
  })
}

test "a copy that has grown takes up its real size, until it's replaced" {
  with_hello((olga, ann, id) => {
    set_capacity(olga, "a1", 12)
    harm("a1", id, :grown)
    find_damage(ann, "a1", id)
    start([])
    order(olga, "/plan/resume")
    expect send_file(ann, "other", "12345").status() == 507
    expect olga.get("/plan").text_at("stuck.0.obstacle") == "no_room"
    expect consistently(70s, () => bytes_on("a1") == 8)

    set_capacity(olga, "a1", 13)
    wait(1s)
    expect health(ann, id) == "good good 2" and send_file(ann, "other", "12345678").status() == 201
  })
}

type Step = damage(u8, u8) | download(u8) | scrub | unplug(u8) | retire(u8) | idle(u8) | crash

const names: List<Text> = ["a1", "a2", "b1", "c1"]

// What the server shows has to agree with itself, and with what's plugged in.
fn check_reports(olga: TestClient, ann: TestClient, unplugged: Text?) {
  order(olga, "/plan/pause")
  wait(500ms)
  (listed, risks) = (ann.get("/files"), olga.get("/risks"))
  for i in 0..listed.int_at("files.size") {
    good = ["files.{i}.copies.0", "files.{i}.copies.1"].filter(
      each => listed.text_at("{each}.state") == "good"
    )
    expect good.all(each => listed.text_at("{each}.disk") != unplugged)
    expect listed.int_at("files.{i}.protection") == good.size
    expect risks.contains(listed.text_at("files.{i}.id")) == (good.size < 2)
  }

  order(olga, "/plan/resume")
}

test "after any run of steps, a file that kept one intact copy has two, and no disk overfills" (
  steps: [Step; 16],
) {
  set_time_limit(5m)
  with_server(() => {
    olga = with_disks(names.map(name => (name[..], 20)))
    ann = sign_up("ann")
    ids = ["x", "y", "z"].map(name => send_file(ann, name, "hello").text_at("id"))
    var unplugged: Text? = none
    for step in steps {
      match step {
        :damage(file, how) => {
          // With the mover at rest, each intact copy is one that the file counts on.
          order(olga, "/plan/pause")
          wait(25s)
          id = ids[file % 3]
          intact = disks_with(id, "hello")
          if intact.size == 2 and unplugged is none {
            harm(intact[file / 3 % 2], id, [Harm.changed, Harm.cut_short, Harm.missing][how % 3])
          }

          order(olga, "/plan/resume")
        }
        :download(file) => {
          reply = ann.get("/files/{ids[file % 3]}/content")
          expect reply.body == "hello" or (reply.status() == 503 and unplugged is not none)
        }
        :scrub => begin(olga)
        :unplug(at) => if unplugged.take() is some(disk) {
          mount(disk)
        } else {
          unmount(names[at % 4])
          unplugged = names[at % 4]
        }
        :retire(at) => order(olga, "/disks/{names[at % 4]}/retire")
        :idle(time) => wait(5ms * Int(time))
        :crash => {
          power_loss()
          start([])
        }
      }

      if step is :download(_) | :idle(_) { check_reports(olga, ann, unplugged) }
      for name in names { expect name == unplugged or bytes_on(name) <= 20 }
    }

    if unplugged is some(disk) { mount(disk) }
    for name in names { order(olga, "/disks/{name}/reinstate") }
    wait(5s)
    begin(olga)
    wait(75s)
    for id in ids {
      expect health(ann, id) == "good good 2" and disks_with(id, "hello").size == 2
    }

    expect is_accounted_for(olga) and of_each_disk(olga, "strays") == [0, 0, 0, 0]
  })
}
