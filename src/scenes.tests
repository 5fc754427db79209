// Helpers for the tests that run the real server on a simulated network, disk and clock.
import io
import json
import server/scenarios { Reply, TestClient, anonymous, as_user }

pub fn sign_up(name: Str) -> TestClient {
  as_user(name).with_login(anonymous().post("/join", "name={name}&password={name}+password", :form))
}

pub fn log_in(name: Str) -> TestClient {
  as_user(name)
    .with_login(anonymous().post("/login", "name={name}&password={name}+password", :form))
}

pub fn declare_disk(operator: TestClient, name: Str, enclosure: Str, capacity: Int) -> Reply {
  body = json.object().put("name", name).put("enclosure", enclosure).put("capacity", capacity)
  operator.post("/disks", body.finish())
}

// Leaves the disk's directory empty, as a mount point is.
pub fn unmount(disk: Str) {
  io.rename("disks/{disk}/copies-of-{disk}", "disks/unmounted-{disk}")
}

pub fn mount(disk: Str) {
  io.rename("disks/unmounted-{disk}", "disks/{disk}/copies-of-{disk}")
}
