// Tests of how the whole server repairs marked copies.
import server/scenarios {
  TestClient, becomes_true, consistently, kill, read_file, start, wait, write_file,
}
import ./scenes {
  Harm, bytes_on, copy_path, disks_with, find_damage, harm, health, is_accounted_for, mark, mount,
  of_each_disk, order, send_file, unmount, with_disks, with_hello,
}

with scenarios

fn moves(operator: TestClient) -> List<Text> {
  plan = operator.get("/plan")
  List.filled_by(Size(plan.int_at("moves.size")), i => {
    ["from", "to", "size", "cause"]
      .map(field => plan.json_at("moves.{i}.{field}").replace("\"", ""))
      .join(" ")
  })
}

fn set_capacity(operator: TestClient, disk: Str, capacity: Int) {
  expect operator.patch("/disks/{disk}", "\{\"capacity\":{capacity}}").status() == 200
}

test "a store of two disks heals, once the mover is resumed" {
  how = each(Harm.all)
  with_hello((olga, ann, id) => {
    harm("a1", id, how)
    find_damage(ann, "a1", id)
    kill()
    start([])
    wait(2m)
    expect health(ann, id) == "damaged good 1" and moves(olga) == ["a1 a1 5 damaged"]

    order(olga, "/plan/resume")
    wait(1s)
    expect disks_with(id, "hello") == ["a1", "b1"] and health(ann, id) == "good good 2"
    expect of_each_disk(olga, "used") == [5, 5] and is_accounted_for(olga)
    expect of_each_disk(olga, "strays") == [0, 0] and of_each_disk(olga, "damage_found") == [1, 0]
    expect olga.get("/risks").int_at("count") == 0 and moves(olga).is_empty()
  })
}

test "an idle mover takes up a repair at once" {
  with_hello((olga, ann, id) => {
    order(olga, "/plan/resume")
    wait(5s)
    for _ in 0..2 {
      // Only the copy that's tried first is found.
      for disk in ["a1", "b1"] {
        harm(disk, id, :changed)
        expect ann.get("/files/{id}/content").body == "hello"
        wait(2s)
        expect health(ann, id) == "good good 2"
        write_file(copy_path(disk, id), "hello")
      }
    }

    expect of_each_disk(olga, "damage_found").sum() == 2
  })
}

test "a damaged copy with nowhere to go stays and is reported, until a disk has room" {
  is_raised = each(false, true)
  with_hello((olga, ann, id) => {
    set_capacity(olga, "a1", 9)
    harm("a1", id, :changed)
    find_damage(ann, "a1", id)
    order(olga, "/plan/resume")
    wait(5s)
    plan = olga.get("/plan")
    expect plan.text_at("stuck.0.cause") == "damaged"
      and plan.text_at("stuck.0.obstacle") == "no_room"
    expect disks_with(id, "jello") == ["a1"]

    if is_raised { set_capacity(olga, "a1", 10) } else { _ = with_disks([("c1", 100)]) }
    wait(5s)
    expect health(ann, id) == "good good 2" and disks_with(id, "jello").is_empty()
    expect is_accounted_for(olga) and (not is_raised or disks_with(id, "hello") == ["a1", "b1"])
  })
}

test "with no intact copy nothing is overwritten, even from a stray, until one is put right" {
  with_hello((olga, ann, id) => {
    write_file(copy_path("a1", id), "jello")
    write_file(copy_path("b1", id), "hellp")
    write_file(copy_path("a1", "{id}.new"), "hello")
    start([])
    expect ann.get("/files/{id}/content").status() == 503
    order(olga, "/plan/resume")
    wait(70s)
    expect olga.get("/plan").text_at("failing.0.fault") == "no_good_copy"
    expect disks_with(id, "jello") == ["a1"] and disks_with(id, "hellp") == ["b1"]
    expect of_each_disk(olga, "strays") == [1, 0]

    write_file(copy_path("b1", id), "hello")
    is_downloaded = each(false, true)
    if is_downloaded { expect ann.get("/files/{id}/content").body == "hello" }
    wait(if is_downloaded { 5s } else { 65s })
    expect disks_with(id, "hello") == ["a1", "b1"] and health(ann, id) == "good good 2"
    expect of_each_disk(olga, "damage_found") == [1, 1] and of_each_disk(olga, "strays") == [0, 0]
  })
}

test "a repair goes before a larger move off the same retiring disk" {
  with_hello((olga, ann, id) => {
    other = send_file(ann, "other", "x".repeat(20)).text_at("id")
    mark(ann, "a1", id)
    _ = with_disks([("c1", 100)])
    order(olga, "/disks/a1/retire")
    expect moves(olga) == ["a1 c1 5 damaged", "a1 c1 20 retiring"]

    order(olga, "/plan/resume")
    wait(5s)
    expect olga.get("/disks").text_at("disks.0.status") == "retired"
    expect disks_with(id, "hello") == ["b1", "c1"]
      and disks_with(other, "x".repeat(20)) == ["b1", "c1"]
  })
}
