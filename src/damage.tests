import tasks
import server/scenarios { TestClient, kill, remove_file, start, wait, write_file }
import ./helpers { change_byte, copy_path }
import ./scenes {
  Harm, disks_with, harm, headers_of, health, mount, of_each_disk, order, rest_of_download,
  send_file, sign_up, stall_download, unmount, with_disks, with_hello, with_server,
}
import ./scrubs { scrub }

with scenarios

// The statuses of a download, a range and a HEAD.
fn download_statuses(member: TestClient, id: Str) -> List<Int> {
  url = "/files/{id}/content"
  ranger = member.with_header("range", "bytes=0-0")
  [member.get(url).status(), ranger.get(url).status(), member.call("HEAD", url, "").status()]
}

test "a download marks a damaged copy once, and the mark stays until the copy matches" {
  how = each(Harm.all)
  with_hello((olga, ann, id) => {
    harm("b1", id, how)
    unmount("a1")
    expect health(ann, id) == "offline good 1"
    expect download_statuses(ann, id) == [503, 503, 503] and health(ann, id) == "offline damaged 0"

    kill()
    start([])
    expect download_statuses(ann, id) == [503, 503, 503]
      and of_each_disk(olga, "damage_found") == [0, 1]
    mount("a1")
    unmount("b1")
    expect download_statuses(ann, id) == [200, 206, 200] and health(ann, id) == "good damaged 1"
  })
}

test "a marked copy is tried last, and only a whole download clears its mark" {
  (first, second) = each(("a1", "b1"), ("b1", "a1"))
  with_hello((olga, ann, id) => {
    harm(first, id, :changed)
    unmount(second)
    expect download_statuses(ann, id) == [503, 503, 503]
    mount(second)
    expect ann.with_header("range", "bytes=0-0").get("/files/{id}/content").body == "h"

    write_file(copy_path(first, id), "hello")
    expect download_statuses(ann, id) == [200, 206, 200] and health(ann, id).contains("damaged")

    unmount(second)
    expect ann.call("HEAD", "/files/{id}/content", "").status() == 503
    expect download_statuses(ann, id) == [200, 206, 200] and not health(ann, id).contains("damaged")

    harm(first, id, :changed)
    expect download_statuses(ann, id) == [503, 503, 503]
      and of_each_disk(olga, "damage_found").sum() == 2
  })
}

test "a range marks a copy that's missing or of the wrong size" {
  with_hello((_, ann, id) => {
    harm("a1", id, :missing)
    harm("b1", id, :cut_short)
    expect ann.with_header("range", "bytes=0-0").get("/files/{id}/content").status() == 503
    expect health(ann, id) == "damaged damaged 0"
  })
}

test "downloads that find the same damage at once count it once" {
  with_hello((olga, ann, id) => {
    for disk in ["a1", "b1"] { harm(disk, id, :changed) }
    url = "/files/{id}/content"
    expect simulate(only: [], () => tasks.map_index(3, _ => ann.get(url).status())) == [503; 3]
    expect of_each_disk(olga, "damage_found") == [1, 1]
  })
}

type Meanwhile = nothing_else | moved | deleted | offline | offline_and_back

test "a copy that decays as it's sent is marked, unless it has left or is offline by then" {
  (meanwhile, size) = (each(Meanwhile.all), 1 << 20)
  with_server(() => {
    olga = with_disks([("a1", size), ("b1", size)])
    ann = sign_up("ann")
    id = send_file(ann, "x", "#".repeat(size)).text_at("id")
    unmount("b1")
    stall_download("slow", headers_of("ann"), id)
    wait(1s)
    mount("b1")
    match meanwhile {
      :nothing_else => {}
      :moved => {
        order(olga, "/disks/a1/retire")
        _ = with_disks([("a2", size)])
        wait(5s)
      }
      :deleted => expect ann.delete("/files/{id}").status() == 204
      :offline | :offline_and_back => {}
    }

    change_byte("a1", id, size - 1)
    if meanwhile is :offline | :offline_and_back { unmount("a1") }
    if meanwhile is :offline_and_back { mount("a1") }
    expect rest_of_download("slow").size < size
    is_there = meanwhile is :nothing_else | :offline_and_back
    expect of_each_disk(olga, "damage_found")[0] == if is_there { 1 } else { 0 }
  })
}

// Runs `work` while a mount check keeps making and removing a file in a1's directory.
fn with_probe(work: fn()) {
  _ = tasks.race(
    () => work(),
    () => while tasks.sleep(1ms) is :woke {
      write_file("disks/a1/.probe", "")
      remove_file("disks/a1/.probe")
    },
  )
}

test "a scrub marks a changed copy, which is then repaired, while its disk's directory is busy" {
  (is_changed, size) = (each(true, false), 4 << 20)
  with_server(() => {
    olga = with_disks([("a1", 2 * size), ("b1", 2 * size)])
    ann = sign_up("ann")
    id = send_file(ann, "x", "#".repeat(size)).text_at("id")
    order(olga, "/plan/pause")
    if is_changed { change_byte("a1", id, 5) }

    with_probe(() => {
      found = if is_changed { 1 } else { 0 }
      expect scrub(olga) == [2, found, 0, 0] and of_each_disk(olga, "damage_found") == [found, 0]
      expect health(ann, id) == if is_changed { "damaged good 1" } else { "good good 2" }
      order(olga, "/plan/resume")
      wait(2s)
      expect health(ann, id) == "good good 2" and disks_with(id, "#".repeat(size)) == ["a1", "b1"]
    })
  })
}

type Finder = scrub | download | move

test "whatever finds whatever damage, a busy directory doesn't keep it from being marked" {
  (finder, how) = (each(Finder.all), each(Harm.all))
  with_hello((olga, ann, id) => {
    _ = with_disks([("a2", 100)])
    unmount("b1")
    harm("a1", id, how)
    with_probe(() => match finder {
      :scrub => expect scrub(olga) == [1, 1, 1, 0]
      :download => expect ann.get("/files/{id}/content").status() == 503
      :move => {
        for path in ["/disks/a1/retire", "/plan/resume"] { order(olga, path) }
        wait(100ms)
      }
    })

    expect health(ann, id) == "damaged offline 0"
  })
}

test "a range marks a copy that fails as it's sent, and not one whose client is at fault" {
  (is_cut, size) = (each(false, true), 1 << 20)
  with_server(() => {
    olga = with_disks([("a1", size), ("b1", size)])
    ann = sign_up("ann")
    id = send_file(ann, "x", "#".repeat(size)).text_at("id")
    unmount("b1")
    expect ann.with_header("range", "bytes={size}-").get("/files/{id}/content").status() == 416
    stall_download("slow", headers_of("ann") + "range: bytes=1-\r\n", id)
    wait(1s)
    if is_cut {
      write_file(copy_path("a1", id), "#")
      expect rest_of_download("slow").size < size - 1
    }

    wait(2m)
    expect of_each_disk(olga, "damage_found") == [if is_cut { 1 } else { 0 }, 0]
  })
}

test "a move marks the damage that it finds, and the mark goes with the copy" {
  how = each(Harm.all)
  with_hello((olga, ann, id) => {
    harm("a1", id, how)
    unmount("b1")
    order(olga, "/disks/a1/retire")
    _ = with_disks([("a2", 100)])
    order(olga, "/plan/resume")
    wait(5s)
    expect health(ann, id) == "damaged offline 0"

    mount("b1")
    wait(65s)
    expect health(ann, id) == "good good 2" and of_each_disk(olga, "damage_found") == [1, 0, 0]
  })
}

test "a request that's answered 304 checks only a copy's size" {
  with_hello((_, ann, id) => {
    url = "/files/{id}/content"
    cacher = ann.with_header("if-none-match", ann.get(url).header("etag"))
    unchanged = cacher.get(url)
    expect unchanged.status() == 304 and unchanged.body == ""

    for disk in ["a1", "b1"] { harm(disk, id, :changed) }
    expect cacher.get(url).status() == 304 and health(ann, id) == "good good 2"

    for disk in ["a1", "b1"] { harm(disk, id, :cut_short) }
    expect cacher.get(url).status() == 503 and health(ann, id) == "damaged damaged 0"
  })
}
