// These tests run the real server on a simulated network, disk and clock.
import server/scenarios { anonymous, kill, start }
import ./scenes { declare_disk, log_in, sign_up }

fn with_server(scene: fn()) {
  scenarios.run(main, settings: ["OPERATOR_NAME=olga", "OPERATOR_PASSWORD=olga password"], scene)
}

test "an operator declares a disk once, and it outlasts a crash" with scenarios {
  with_server(() => {
    olga = log_in("olga")
    expect declare_disk(olga, "a1", "a", 100).status() == 201
    kill()
    start([])
    expect declare_disk(olga, "a1", "b", 100).status() == 409
  })
}

test "nobody else can declare a disk" with scenarios {
  with_server(() => {
    expect declare_disk(sign_up("ann"), "a1", "a", 100).status() == 403
    expect declare_disk(anonymous(), "a1", "a", 100).status() == 401
  })
}

test "a disk needs plain names and a capacity" with scenarios {
  with_server(() => {
    olga = log_in("olga")
    for name in ["", "..", "a/b", "A1", "a 1"] {
      expect declare_disk(olga, name, "a", 100).status() == 400
      expect declare_disk(olga, "a1", name, 100).status() == 400
    }

    for capacity in [-1, 0, (1 << 50) + 1] {
      expect declare_disk(olga, "a1", "a", capacity).status() == 400
    }
  })
}
