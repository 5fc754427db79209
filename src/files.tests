import file_details
import io
import tasks
import server/scenarios {
  becomes_true, close, power_loss, read_file, remove_file, start, wait, write_file,
}
import ./helpers { change_byte, copy_path, io_path }
import ./scenes {
  bytes_on, disks_with, headers_of, health, is_accounted_for, mount, order, rest_of_download,
  send_file, sign_up, stall_download, unmount, with_disks, with_hello, with_server,
}

with scenarios

test "a member gets back what they sent, even after a power failure" {
  with_server(() => {
    _ = with_disks([("a1", 1_000), ("b1", 1_000)])
    ann = sign_up("ann")
    contents = List.filled_by(256, i => u8(i))
    id = ann.call_with_bytes("POST", "/files?name=..%2Fbytes", contents).text_at("id")
    power_loss()
    start([])

    expect ann.get("/files/{id}/content").bytes() == contents
    expect ann.with_header("range", "bytes=65-67").get("/files/{id}/content").body == "ABC"

    shown = ann.get("/files/{id}")
    expect shown.text_at("name") == "../bytes" and shown.int_at("size") == 256
    expect shown.json_at("copies")
      == `[{"disk":"a1","enclosure":"a","state":"good"},{"disk":"b1","enclosure":"b","state":"good"}]`
    expect shown.int_at("protection") == 2
  })
}

test "a copy is no protection while its disk is offline" {
  with_server(() => {
    _ = with_disks([("a1", 100), ("b1", 100)])
    ann = sign_up("ann")
    id = send_file(ann, "x", "hello").text_at("id")
    unmount("b1")
    expect health(ann, id) == "good offline 1"
    expect ann.get("/files").json_at("files.0") == ann.get("/files/{id}").body

    unmount("a1")
    expect health(ann, id) == "offline offline 0"
    for disk in ["a1", "b1"] { mount(disk) }
    expect health(ann, id) == "good good 2"
  })
}

test "a download uses another copy if one is offline or cut short" {
  with_server(() => {
    _ = with_disks([("a1", 100), ("b1", 100)])
    ann = sign_up("ann")
    id = send_file(ann, "x", "hello").text_at("id")
    (first, second) = each(("a1", "b1"), ("b1", "a1"))

    write_file(copy_path(first, id), "hel")
    expect ann.get("/files/{id}/content").body == "hello"

    unmount(second)
    expect ann.get("/files/{id}/content").status() == 503
  })
}

test "a download passes over a damaged copy, and a range does once it's marked" {
  with_server(() => {
    _ = with_disks([("a1", 100), ("b1", 100)])
    ann = sign_up("ann")
    id = send_file(ann, "x", "hello").text_at("id")
    (first, second) = each(("a1", "b1"), ("b1", "a1"))
    url = "/files/{id}/content"

    write_file(copy_path(first, id), "jello")
    expect ann.get(url).body == "hello"

    write_file(copy_path(second, id), "jello")
    ranger = ann.with_header("range", "bytes=1-4")
    part = ranger.get(url)
    expect part.status() == 206 and part.body == "ello"
    for reply in [ann.get(url), ranger.get(url)] {
      expect reply.status() == 503 and reply.text_at("error") == "unreadable"
    }

    write_file(copy_path(first, id), "hello")
    expect ann.get(url).body == "hello" and disks_with(id, "jello") == [second]
  })
}

type Condition = sound | changed | cut_short | missing

test "whatever its copies and its headers, a download's 200 has the file, from any sound copy" {
  conditions = [each(Condition.all), each(Condition.all), each(Condition.all)]
  with_server(() => {
    disks = ["a1", "b1", "c1"]

    // It would repair them.
    order(with_disks([("a1", 100), ("b1", 100), ("c1", 100)]), "/plan/pause")
    start(["COPIES=3"])
    ann = sign_up("ann")
    id = send_file(ann, "x", "hello").text_at("id")
    for i, disk in disks {
      match conditions[i] {
        :sound => {}
        :changed => write_file(copy_path(disk, id), "hell{i}")
        :cut_short => write_file(copy_path(disk, id), "hell")
        :missing => remove_file(copy_path(disk, id))
      }
    }

    // A range that can't be honored is answered with the whole file.
    before = disks.map(disk => read_file(copy_path(disk, id)))
    for client in [
      ann,
      ann.with_header("range", "bytes=0-1,3-4"),
      ann.with_header("range", "lines=1-2"),
      ann.with_header("range", "bytes=1-2").with_header("if-range", `"another"`),
      ann.with_header("if-none-match", `"another"`),
    ] {
      reply = client.get("/files/{id}/content")
      if conditions.has(:sound) {
        expect reply.status() == 200 and reply.body == "hello"
      } else {
        expect reply.status() == 503 and reply.text_at("error") == "unreadable"
      }
    }

    wait(15s)
    expect disks.map(disk => read_file(copy_path(disk, id))) == before
  })
}

// Changes a byte in each of a file's copies, and leaves their times as they were.
fn decay(id: Str, at: Size) {
  for disk in ["a1", "b1"] {
    path = io_path(disk, id)
    modified = io.stat(path)?.modified else panic("the copy is there")
    change_byte(disk, id, at)
    file_details.set_times(path, modified, modified)
  }
}

test "whenever a small file's copies decay, its download has the file or is unreadable" {
  (delay, download_delay) = (1ms * each(0..20), each(0ms, 5ms))
  with_server(() => {
    _ = with_disks([("a1", 100), ("b1", 100)])
    ann = sign_up("ann")
    id = send_file(ann, "x", "hello").text_at("id")
    (reply, _) = tasks.all(
      () => {
        _ = tasks.sleep(download_delay)
        ann.get("/files/{id}/content")
      },
      () => {
        _ = tasks.sleep(delay)
        decay(id, 0)
      },
    )

    if reply.status() == 200 {
      expect reply.body == "hello"
    } else {
      expect reply.status() == 503 and reply.text_at("error") == "unreadable"
    }
  })
}

test "wherever a copy decays during a download, the download has the file or doesn't complete" {
  size = 1 << 20
  at = each(0, size / 2, size - 1)
  with_server(() => {
    _ = with_disks([("a1", size), ("b1", size)])
    ann = sign_up("ann")
    id = send_file(ann, "x", "#".repeat(size)).text_at("id")
    stall_download("slow", headers_of("ann"), id)
    wait(1s)

    decay(id, at)
    body = rest_of_download("slow")
    expect body == "#".repeat(size) or body.size < size
  })
}

test "a member sees only their own files, in pages by name" {
  with_server(() => {
    olga = with_disks([("a1", 100), ("b1", 100)])
    (ann, bo) = (sign_up("ann"), sign_up("bo"))
    for name in ["c", "a", "b"] { expect send_file(ann, name, "").status() == 201 }
    id = send_file(bo, "bb", "Bo's").text_at("id")

    first = ann.get("/files?limit=2")
    expect first.text_at("files.0.name") == "a" and first.text_at("files.1.name") == "b"
    second = ann.get("/files?from={first.text_at("next").percent_encode()}")
    expect second.int_at("files.size") == 1 and second.json_at("next") == "null"

    for other in [ann, olga] {
      expect other.get("/files/{id}").status() == 404
      expect other.get("/files/{id}/content").status() == 404
    }
  })
}

test "deleting a file frees its room and its name" {
  with_server(() => {
    olga = with_disks([("a1", 5), ("b1", 5)])
    ann = sign_up("ann")
    id = send_file(ann, "x", "hello").text_at("id")
    expect olga.delete("/files/{id}").status() == 404

    statuses = simulate(only: [], () => tasks.map_index(2, _ => ann.delete("/files/{id}").status()))
    expect statuses.sorted() == [204, 404]
    expect bytes_on("a1") == 0 and is_accounted_for(olga)
    expect send_file(ann, "x", "again").status() == 201
  })
}

test "a member may have 64 requests under way, and holds up nobody else by having more" {
  with_server(() => {
    _ = with_disks([("a1", 1 << 21), ("b1", 1 << 21)])
    (ann, bo) = (sign_up("ann"), sign_up("bo"))
    id = send_file(ann, "x", "x".repeat(1 << 20)).text_at("id")
    headers = headers_of("ann")
    for i in 0..48 { stall_download("slow {i}", headers, id) }

    (statuses, _) = tasks.all(
      () => tasks.map_index(16, i => send_file(ann.with_slow_body(4s), "{i}", "1234").status()),
      () => {
        wait(2s)
        expect ann.get("/files/{id}/content").status() == 429
        expect send_file(bo, "x", "hello").status() == 201
      },
    )

    expect statuses == List.filled(16, 201) and ann.get("/files/{id}/content").status() == 200
  })
}

test "a copy keeps its room until its download ends" {
  with_server(() => {
    olga = with_disks([("a1", 1 << 20), ("b1", 1 << 20)])
    ann = sign_up("ann")
    id = send_file(ann, "x", "x".repeat(1 << 20)).text_at("id")
    stall_download("slow", headers_of("ann"), id)
    wait(1s)
    expect ann.delete("/files/{id}").status() == 204
    wait(15s)
    expect bytes_on("a1") + bytes_on("b1") == 1 << 20 and is_accounted_for(olga)

    close("slow")
    expect becomes_true(15s, () => bytes_on("a1") + bytes_on("b1") == 0)
  })
}

test "a copy keeps its room until the last of several downloads ends" {
  with_server(() => {
    _ = with_disks([("a1", 1 << 20), ("b1", 1 << 20)])
    ann = sign_up("ann")
    id = send_file(ann, "x", "x".repeat(1 << 20)).text_at("id")
    headers = headers_of("ann")
    for i in 0..3 { stall_download("slow {i}", headers, id) }
    wait(1s)
    expect ann.delete("/files/{id}").status() == 204

    for i in 0..3 {
      wait(15s)
      expect bytes_on("a1") + bytes_on("b1") == 1 << 20
      close("slow {i}")
    }

    expect becomes_true(15s, () => bytes_on("a1") + bytes_on("b1") == 0)
  })
}

test "a page of files has a limit of 1 to 1,000" {
  with_hello((_, ann, _) => {
    expect [0, 1_000, 1_001].map(limit => ann.get("/files?limit={limit}").status())
      == [400, 200, 400]
  })
}
