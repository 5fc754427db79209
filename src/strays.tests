import server/scenarios {
  TestClient, becomes_true, checkpoint, consistently, start, wait, write_file,
}
import ./scenes {
  back_up, bytes_on, copy_path, disks_with, mount, restore, send_file, sign_up, unmount, with_disks,
  with_server,
}

with scenarios

// The `used`, `strays` and `stray_bytes` of the disk at this place in the list.
fn figures(operator: TestClient, at: Int) -> List<Int> {
  listed = operator.get("/disks")
  ["used", "strays", "stray_bytes"].map(field => listed.int_at("disks.{at}.{field}"))
}

fn order(operator: TestClient, path: Str) { expect operator.post(path, "").status() is 200 | 204 }

test "copies that a restored backup doesn't know of take up room, and are left alone" {
  with_server(() => {
    olga = with_disks([("a1", 100), ("b1", 100)])
    ann = sign_up("ann")
    back_up()
    lost = send_file(ann, "lost", "x".repeat(60)).text_at("id")
    since = checkpoint()
    restore()

    expect send_file(ann, "large", "y".repeat(41)).status() == 507
    expect figures(olga, 0) == [0, 1, 60] and figures(olga, 1) == [0, 1, 60]
    expect send_file(ann, "small", "y".repeat(40)).status() == 201
    expect olga.patch("/disks/a1", `{"capacity":99}`).status() == 409

    wait(1m)
    expect disks_with(lost, "x".repeat(60)) == ["a1", "b1"]
    expect since.log_lines().count(line => line.contains("stray") and line.contains(lost)) == 2
  })
}

test "a disk that comes back with a stray takes no copy that doesn't fit beside it" {
  with_server(() => {
    olga = with_disks([("a1", 100), ("b1", 100)])
    id = send_file(sign_up("ann"), "x", "x".repeat(50)).text_at("id")
    order(olga, "/plan/pause")
    _ = with_disks([("c1", 100)])
    unmount("c1")
    write_file("disks/unmounted-c1/junk", "?".repeat(60))
    start([])

    mount("c1")
    order(olga, "/disks/a1/retire")
    order(olga, "/plan/resume")
    expect consistently(2m, () => bytes_on("c1") == 60)
    expect figures(olga, 2) == [0, 1, 60]
    plan = olga.get("/plan")
    expect plan.text_at("stuck.0.file") == id and plan.text_at("stuck.0.obstacle") == "no_room"
  })
}
