// Tests of the whole server: under faults, with generated requests, and as every kind of caller.
import json
import tasks
import server/access_test { Customer }
import server/request_search
import server/scenarios { TestClient, anonymous, becomes_true, power_loss, read_file, start, wait }
import server/two_worlds
import ./helpers { copy_path }
import ./scenes {
  bytes_on, declare_disk, disks_with, is_accounted_for, log_in, order, send_file, sign_up,
  with_disks, with_server,
}

with scenarios

// Whether each file really has whole copies in two enclosures, and a2 is within its 10 bytes.
fn is_safe(ids: [Text]) -> Bool {
  ids.all(id => Set.of(disks_with(id, "hello").map(disk => copy disk[..1])).size == 2)
    and ids.sum(id => read_file(copy_path("a2", id))?.size else 0) <= 10
}

test "whatever fails during a drain, every file stays protected and no disk overfills" {
  set_time_limit(5m)
  with_server(() => {
    olga = with_disks([("a1", 100), ("b1", 100)])
    ann = sign_up("ann")
    ids = ["x", "y", "z"].map(name => send_file(ann, name, "hello").text_at("id"))
    order(olga, "/plan/pause")
    order(olga, "/disks/a1/retire")
    expect declare_disk(olga, "a2", "a", 10).status() == 201

    simulate(() => {
      _ = tasks.all(
        () => olga.post("/plan/resume", ""),
        () => for _ in 0..150 {
          expect is_safe(ids)
          _ = tasks.sleep(2ms)  // This is as long as one operation of the simulated disk.
        },
      )
    })

    power_loss()
    start([])
    expect is_safe(ids)

    // The drain goes on from wherever it had got to, and the third file has nowhere to go.
    order(olga, "/plan/resume")
    expect becomes_true(70s, () => bytes_on("a1") == 5 and is_accounted_for(olga))
    expect bytes_on("a2") == 10 and olga.get("/plan").int_at("stuck_count") == 1
    for id in ids { expect ann.get("/files/{id}/content").body == "hello" }
  })
}

test "downloads go on throughout a move" {
  with_server(() => {
    olga = with_disks([("a1", 100), ("b1", 100)])
    ann = sign_up("ann")
    id = send_file(ann, "x", "hello").text_at("id")
    for disk in ["a1", "b1"] { order(olga, "/disks/{disk}/retire") }

    simulate(only: [], () => {
      _ = tasks.all(
        () => with_disks([("a2", 100), ("b2", 100)]),
        () => for _ in 0..40 { expect ann.get("/files/{id}/content").body == "hello" },
      )
    })

    expect becomes_true(15s, () => disks_with(id, "hello") == ["a2", "b2"])
  })
}

fn retired_disks(operator: TestClient) -> List<Text> {
  listed = operator.get("/disks")
  List
    .filled_by(Size(listed.int_at("disks.size")), i => "disks.{i}")
    .filter(disk => listed.text_at("{disk}.status") == "retired")
    .map(disk => listed.text_at("{disk}.name"))
}

type Step = upload(u8) | delete(u8) | retire(u8) | reinstate(u8) | resize(u8, u8) | idle(u8) | crash

test "after any run of steps, each file is whole and protected, and moved or reported" (
  steps: [Step; 20],
) {
  set_time_limit(5m)
  with_server(() => {
    names: List<Text> = ["a1", "a2", "b1", "b2", "c1"]
    olga = with_disks(names.map(name => (name[..], 30)))
    ann = sign_up("ann")
    var stored = List<(Text, Text)>()
    for i, step in steps {
      match step {
        :upload(size) => for part in 0..2 {
          contents = "{i % 10}".repeat(1 + size % 12)
          reply = send_file(ann, "{i}.{part}", contents)
          if reply.status() != 507 { stored.push((reply.text_at("id"), contents)) }
        }
        :delete(at) => if not stored.is_empty() {
          expect ann.delete("/files/{stored.remove(Int(at) % stored.size).0}").status() == 204
        }
        :retire(at) => order(olga, "/disks/{names[at % 5]}/retire")
        :reinstate(at) => order(olga, "/disks/{names[at % 5]}/reinstate")
        :resize(at, capacity) => {
          body = json.object().put("capacity", 1 + Int(capacity) % 60).finish()
          expect olga.patch("/disks/{names[at % 5]}", body).status() is 200 | 409
        }
        :idle(time) => wait(5ms * Int(time))
        :crash => {
          power_loss()
          start([])
        }
      }

      // A disk that's shown as retired could be unplugged at this very moment.
      retired = retired_disks(olga)
      for (id, contents) in stored {
        expect disks_with(id, contents).count(disk => not retired.has(disk)) >= 2
      }
    }

    wait(75s)
    (listed, plan) = (olga.get("/disks"), olga.get("/plan"))
    expect plan.int_at("move_count") == 0 and is_accounted_for(olga)
    for i, name in names { expect bytes_on(name) <= listed.int_at("disks.{i}.capacity") }

    for (id, contents) in stored {
      homes = disks_with(id, contents)
      expect homes.size == 2 and homes[0][..1] != homes[1][..1]
      is_left_behind = any i in 0..names.size {
        homes.has(names[i]) and listed.text_at("disks.{i}.status") != "active"
      }

      expect plan.contains(id) == is_left_behind
    }
  })
}

fn with_two_disks(scene: fn()) {
  with_server(() => {
    _ = with_disks([("a1", 1_000), ("b1", 1_000)])
    scene()
  })
}

fn set_up_customer(name: Str) -> Customer {
  (member, spare) = (sign_up(name), log_in(name))
  expect send_file(member, "{name}'s notes", "written by {name}").status() == 201
  Customer {
    people: [member],
    leavers: [(spare, spare.new_request("POST", "/logout", ""))],
    staff: [log_in("olga")],
    staff_only: ["/disks/*", "/plan/*", "/risks", "/scrub/*"],
  }
}

// This finds each route by itself, and fails if a member can see or change another's files there.
test "each route keeps members apart" {
  set_time_limit(5m)
  access_test.run(with_two_disks, set_up_customer)
}

// This fails if an outsider gets any different reply, from any route, for Ann's having the file.
test "nobody else can tell that a member has a file" {
  set_time_limit(5m)
  two_worlds.run(with_two_disks, worlds => {
    start(["QUOTA_FILES=2", "QUOTA_BYTES=12"])
    (ann, bo) = (sign_up("ann"), sign_up("bo"))
    expect send_file(bo, "alpha", "first").status() == 201
    _ = worlds.secretly(
      owner: ann,
      outsiders: [bo, anonymous()],
      () => send_file(ann, "salaries", "secret"),
    )

    // Neither her file's name nor its size counts against Bo.
    expect send_file(bo, "salaries", "second").status() == 201
    worlds.also_get(["/files?limit=1", "/files?limit=2"])
  })
}

// This fails if a generated request breaks one of `State.rules`, causes a panic or gets a 500.
test "no sequence of requests breaks a rule" (seed: request_search.Seed) {
  request_search.run(with_two_disks, seed, set_up_customer)
}
