import codec
import tasks
import server/scenarios {
  becomes_true, close, kill, set_disk_fault, start, wait, write, write_bytes,
}
import ./scenes {
  begin_upload, bytes_on, disks_with, headers_of, is_accounted_for, log_in, of_each_disk, order,
  send_file, sign_up, unmount, with_disks, with_server,
}

with scenarios

test "each upload has a copy in two enclosures" {
  with_server(() => {
    olga = with_disks([("a1", 1_000), ("a2", 1_000), ("b1", 200)])
    ann = sign_up("ann")
    for i in 0..12 {
      reply = send_file(ann, "{i}", "file {i}")
      expect reply.text_at("sha256") == codec.hex(sha256.sha256("file {i}"))
      expect disks_with(reply.text_at("id"), "file {i}").map(disk => copy disk[..1]) == ["a", "b"]
    }

    expect bytes_on("a1") > 0 and bytes_on("a2") > 0 and is_accounted_for(olga)
  })
}

test "uploads go by the same weights as the plan, so none has to move" {
  with_server(() => {
    olga = with_disks([("a1", 1_000), ("a2", 9_000), ("b1", 300), ("c1", 3_000)])
    order(olga, "/plan/pause")
    ann = sign_up("ann")
    for i in 0..30 { expect send_file(ann, "{i}", "12345").status() == 201 }
    expect bytes_on("a2") > 2 * bytes_on("a1") and olga.get("/plan").int_at("move_count") == 0
  })
}

test "an upload is refused unless separate enclosures have room for every copy" {
  with_server(() => {
    ann = sign_up("ann")
    expect send_file(ann, "empty", "").status() == 507

    olga = with_disks([("a1", 100), ("a2", 100), ("b1", 5)])
    expect send_file(ann, "six", "123456").text_at("error") == "no_room"
    expect send_file(ann, "five", "12345").status() == 201
    expect send_file(ann, "one", "1").status() == 507
    expect send_file(ann, "empty", "").status() == 201
    expect bytes_on("a1") + bytes_on("a2") == 5 and is_accounted_for(olga)
  })
}

test "COPIES sets the number of copies, and an offline disk is skipped" {
  with_server(() => {
    _ = with_disks([("a1", 1), ("b1", 1 << 40), ("b2", 1), ("c1", 1)])
    start(["COPIES=3"])
    unmount("b1")
    expect disks_with(send_file(sign_up("ann"), "x", "x").text_at("id"), "x") == ["a1", "b2", "c1"]
  })
}

test "uploads at the same time can't share the last of the room" {
  with_server(() => {
    olga = with_disks([("a1", 10), ("b1", 10)])
    ann = sign_up("ann").with_slow_body(1s)
    statuses =
      simulate(only: [], () => tasks.map_index(3, i => send_file(ann, "{i}", "1234").status()))
    expect statuses.sorted() == [201, 201, 507]
    expect bytes_on("a1") == 8 and is_accounted_for(olga)
  })
}

test "an upload that's cut off, or has no length, leaves nothing behind" {
  with_server(() => {
    olga = with_disks([("a1", 10), ("b1", 10)])
    head = "POST /files?name=x HTTP/1.1\r\n{headers_of("olga")}"

    _ = write("cut", "{head}content-length: 8\r\n\r\n1234", 1s)
    expect olga.get("/disks").int_at("disks.0.used") == 8 and bytes_on("a1") == 4
    close("cut")
    expect becomes_true(2s, () => bytes_on("a1") == 0 and is_accounted_for(olga))

    chunked = write("chunked", "{head}transfer-encoding: chunked\r\n\r\n1\r\nx\r\n0\r\n\r\n", 1s)
    expect chunked[0].status() == 411
    expect write("huge", "{head}content-length: {(4 << 30) + 1}\r\n\r\n", 1s)[0].status() == 413
  })
}

test "an upload that a full drive cuts short gets 507, and can be sent again" {
  with_server(() => {
    _ = with_disks([("a1", 8), ("b1", 8)])
    ann = sign_up("ann")
    (reply, _) = tasks.all(
      () => send_file(ann.with_slow_body(4s), "x", "12345678"),
      () => {
        wait(1s)
        set_disk_fault(:full)
      },
    )

    expect reply.status() == 507
    set_disk_fault(:ok)
    wait(1m)
    expect send_file(ann, "x", "12345678").status() == 201
  })
}

test "a member's names are each used once, even by uploads at the same time" {
  with_server(() => {
    olga = with_disks([("a1", 100), ("b1", 100)])
    ann = sign_up("ann").with_slow_body(1s)
    statuses =
      simulate(only: [], () => tasks.map_index(2, _ => send_file(ann, "x", "1234").status()))
    expect statuses.sorted() == [201, 409]
    expect send_file(ann, "x", "5678").text_at("error") == "taken"
    expect send_file(sign_up("bo"), "x", "56").status() == 201
    expect bytes_on("a1") == 6 and is_accounted_for(olga)
  })
}

test "a member can't pass their quota, even by uploads at the same time" {
  with_server(() => {
    _ = with_disks([("a1", 100), ("b1", 100)])
    start(["QUOTA_FILES=2", "QUOTA_BYTES=6"])
    ann = sign_up("ann").with_slow_body(1s)
    expect tasks.map_index(2, i => send_file(ann, "{i}", "1234").status()).sorted() == [201, 409]
    expect send_file(ann, "rest", "56").status() == 201
    expect send_file(log_in("ann"), "third", "").text_at("error") == "over_quota"
    expect send_file(sign_up("bo"), "x", "123456").status() == 201
  })
}

test "an upload counts toward its member's bytes from its start" {
  with_server(() => {
    _ = with_disks([("a1", 1_000), ("b1", 1_000)])
    start(["QUOTA_BYTES=100"])
    (ann, bob) = (sign_up("ann"), sign_up("bob"))
    expect begin_upload("first", headers_of("ann"), 60).end is :gave_up

    refused = send_file(ann, "second", "x".repeat(41))
    expect refused.status() == 409 and refused.text_at("error") == "over_quota"
    expect send_file(ann, "second", "x".repeat(40)).status() == 201
    expect send_file(bob, "first", "x".repeat(100)).status() == 201
    expect write("first", "x".repeat(60), 1s)[0].status() == 201
  })
}

type Ending = hang_up | silence | log_out | crash

test "an upload counts toward its member's files until it's cut off" {
  ending = each(Ending.all)
  with_server(() => {
    _ = with_disks([("a1", 1_000), ("b1", 1_000)])
    start(["QUOTA_FILES=1"])
    ann = sign_up("ann")
    headers = headers_of("ann")
    expect begin_upload("first", headers, 60).end is :gave_up
    expect send_file(ann, "empty", "").end is :status(409)

    match ending {
      :hang_up => close("first")
      :silence => expect write_bytes("first", "", 2m).body.starts_with("HTTP/1.1 408")
      :log_out => {
        expect write("other", "POST /logout HTTP/1.1\r\n{headers}\r\n", 1s)[0].status() == 204
        _ = write_bytes("first", "", 45s)
      }
      :crash => {
        kill()
        start([])
      }
    }

    expect send_file(ann, "empty", "").status() == 201
  })
}

type Step = begin(u8, u8) | finish(u8) | hang_up(u8) | delete(u8) | crash

// What a member has been let in for. It has an `id` once it's stored.
data Holding { name: Text, member: Size, size: Size, id: Text? = none }

test "after any run of steps, a member is let in for just what their quotas have left" (
  steps: [Step; 24],
) {
  set_time_limit(5m)
  with_server(() => {
    olga = with_disks([("a1", 1_000), ("b1", 1_000)])
    start(["QUOTA_FILES=3", "QUOTA_BYTES=10"])
    members = [sign_up("ann"), sign_up("bo")]
    headers = [headers_of("ann"), headers_of("bo")]
    var under_way = List<Holding>(), stored = List<Holding>()
    for i, step in steps {
      match step {
        :begin(who, amount) => for part in 0..2 {
          new = Holding { name: "{i}.{part}", member: who % 2, size: 1 + amount % 6 }
          held = (under_way + stored).filter(each => each.member == new.member)
          reply = begin_upload(new.name, headers[new.member], new.size)
          if held.size < 3 and held.sum(each => each.size) + new.size <= 10 {
            expect reply.end is :gave_up
            under_way.push(new)
          } else {
            expect reply.end is :status(409) and reply.text_at("error") == "over_quota"
          }
        }
        :finish(at) => if not under_way.is_empty() {
          done = under_way.remove(Int(at) % under_way.size)
          reply = write(done.name, "x".repeat(done.size), 500ms)[0]
          stored.push(Holding { ..done, id: reply.text_at("id") })
        }
        :hang_up(at) => if not under_way.is_empty() {
          close(under_way.remove(Int(at) % under_way.size).name)
        }
        :delete(at) => if not stored.is_empty() {
          gone = stored.remove(Int(at) % stored.size)
          expect members[gone.member].delete("/files/{gone.id else ""}").status() == 204
        }
        :crash => {
          kill()
          start([])
          under_way.clear()
        }
      }

      // Nothing else holds room on a disk.
      wait(500ms)
      expect olga.get("/disks").int_at("disks.0.used")
        == (under_way + stored).sum(each => each.size)
    }
  })
}

test "uploads that begin at the same time hold no more room than their member's quota" {
  with_server(() => {
    _ = with_disks([("a1", 400), ("b1", 400)])
    start(["QUOTA_BYTES=100"])
    (ann, bo) = (sign_up("ann").with_slow_body(4s), sign_up("bo"))
    (statuses, other) = simulate(
      only: [],
      () => tasks.all(
        () => tasks.map_index(4, i => send_file(ann, "{i}", "x".repeat(100)).status()),
        () => {
          wait(2s)
          send_file(bo, "x", "x").status()
        },
      ),
    )

    expect other == 201 and statuses.sorted() == [201, 409, 409, 409]
  })
}

test "a member has at most 16 uploads under way" {
  with_server(() => {
    _ = with_disks([("a1", 100), ("b1", 100)])
    ann = sign_up("ann").with_slow_body(1s)
    statuses = tasks.map_index(17, i => send_file(ann, "{i}", "1234").status())
    expect statuses.sorted() == List.filled(16, 201) + [429]
  })
}

test "a file's name has 1 to 255 bytes" {
  with_server(() => {
    olga = with_disks([("a1", 100), ("b1", 100)])
    ann = sign_up("ann")
    expect send_file(ann, "n".repeat(255), "hello").status() == 201
    for name in ["n".repeat(256), "é".repeat(128), ""] {
      expect send_file(ann, name, "hello").status() == 400
    }

    expect of_each_disk(olga, "used") == [5, 5]
  })
}
