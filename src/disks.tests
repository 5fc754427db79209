import server/scenarios { anonymous, kill, start, write_file }
import ./scenes { declare_disk, log_in, mount, sign_up, unmount, with_server }

with scenarios

test "an operator declares a disk once, and it outlasts a crash" {
  with_server(() => {
    olga = log_in("olga")
    expect declare_disk(olga, "a1", "a", 100).status() == 201
    kill()
    start([])
    expect declare_disk(olga, "a1", "b", 100).status() == 409
    expect olga.get("/disks").text_at("disks.0.enclosure") == "a"
  })
}

test "nobody else can declare a disk" {
  with_server(() => {
    expect declare_disk(sign_up("ann"), "a1", "a", 100).status() == 403
    expect declare_disk(anonymous(), "a1", "a", 100).status() == 401
  })
}

test "a disk needs plain names and a capacity" {
  with_server(() => {
    olga = log_in("olga")
    for name in ["", "..", "a/b", "A1", "a 1"] {
      expect declare_disk(olga, name, "a", 100).status() == 400
      expect declare_disk(olga, "a1", name, 100).status() == 400
    }

    for capacity in [-1, 0, (1 << 50) + 1] {
      expect declare_disk(olga, "a1", "a", capacity).status() == 400
    }
  })
}

test "a disk needs a directory that's its own" {
  with_server(() => {
    olga = log_in("olga")
    expect declare_disk(olga, "z9", "z", 100).text_at("error") == "no_directory"

    write_file("disks/a1/copies-of-b1/x", "another disk's")
    expect declare_disk(olga, "a1", "a", 100).text_at("error") == "directory_in_use"

    write_file("disks/a2/copies-of-a2/x", "another store's")
    expect declare_disk(olga, "a2", "a", 100).text_at("error") == "directory_in_use"
    expect olga.get("/disks").int_at("disks.size") == 0
  })
}

test "a disk is offline while it's unmounted" {
  with_server(() => {
    olga = log_in("olga")
    expect declare_disk(olga, "a1", "a", 100).status() == 201
    expect olga.get("/disks").json_at("disks.0.is_online") == "true"

    unmount("a1")
    expect declare_disk(olga, "a1", "a", 100).status() == 409
    expect olga.get("/disks").json_at("disks.0.is_online") == "false"

    mount("a1")
    expect olga.get("/disks").json_at("disks.0.is_online") == "true"
  })
}
