import server/scenarios { start }
import ./scenes {
  declare_disk, harm, mount, order, send_file, sign_up, unmount, with_disks, with_hello,
  with_server,
}

with scenarios

test "a retirement's plan has its moves in batches, and the files with nowhere to go" {
  with_server(() => {
    olga = with_disks([("a1", 100), ("b1", 100)])
    start(["BATCH_MOVES=2"])
    order(olga, "/plan/pause")
    ann = sign_up("ann")
    for name in ["x", "y", "z"] { expect send_file(ann, name, "12").status() == 201 }
    largest = send_file(ann, "large", "1234567").text_at("id")
    expect olga.get("/plan").int_at("move_count") == 0

    order(olga, "/disks/a1/retire")
    last = olga.get("/plan?offset=3&limit=2")
    expect last.int_at("stuck_count") == 4 and last.int_at("stuck.size") == 1
    expect last.text_at("stuck.0.obstacle") == "no_separate_enclosure"
    expect olga.get("/plan?offset=5").int_at("stuck.size") == 0

    expect declare_disk(olga, "a2", "a", 6).status() == 201
    plan = olga.get("/plan")
    expect plan.int_at("move_count") == 3 and plan.int_at("bytes_to_move") == 6
    expect [0, 1, 2].map(i => plan.int_at("moves.{i}.batch")) == [1, 1, 2]
    expect plan.text_at("moves.0.from") == "a1" and plan.text_at("moves.0.to") == "a2"
    expect plan.int_at("stuck_count") == 1 and plan.text_at("stuck.0.file") == largest
    expect plan.text_at("stuck.0.name") == "large" and plan.text_at("stuck.0.obstacle") == "no_room"
    expect plan.text_at("stuck.0.owner") == "ann"
    expect ann.get("/plan").status() == 403
  })
}

test "paging through a plan shows each file on a retiring disk once" {
  with_server(() => {
    olga = with_disks([("a1", 100), ("b1", 100)])
    order(olga, "/plan/pause")
    ann = sign_up("ann")
    ids = List.filled_by(7, i => send_file(ann, "{i}", "12").text_at("id"))
    order(olga, "/disks/a1/retire")
    expect declare_disk(olga, "a2", "a", 8).status() == 201

    var shown = List<Text>()
    for offset in [0, 3] {
      page = olga.get("/plan?offset={offset}&limit=3")
      for list in ["moves", "stuck"] {
        for i in 0..page.int_at("{list}.size") { shown.push(page.text_at("{list}.{i}.file")) }
      }
    }

    expect shown.sorted() == ids.sorted()
  })
}

test "files are at risk while a disk of theirs is offline, and are paged in order of id" {
  with_server(() => {
    olga = with_disks([("a1", 100), ("b1", 100)])
    ann = sign_up("ann")
    ids = ["x", "y", "z"].map(name => send_file(ann, name, "hello").text_at("id")).sorted()
    unmount("b1")
    risks = olga.get("/risks")
    expect risks.int_at("count") == 3 and risks.int_at("unreadable_count") == 0
    expect List.filled_by(3, i => risks.text_at("files.{i}.file")) == ids

    (last, shown) = (olga.get("/risks?offset=2&limit=1"), ann.get("/files/{ids[2]}"))
    expect last.int_at("count") == 3 and last.int_at("files.size") == 1
    expect last.text_at("files.0.file") == ids[2] and last.text_at("files.0.owner") == "ann"
    for field in ["name", "size", "protection", "copies"] {
      expect last.json_at("files.0.{field}") == shown.json_at(field)
    }

    mount("b1")
    expect olga.get("/risks").body == `{"count":0,"unreadable_count":0,"files":[]}`
    expect ann.get("/risks").status() == 403
  })
}

test "the files with the least protection are listed first" {
  with_hello((olga, ann, hello) => {
    ids = [copy hello, send_file(ann, "world", "world").text_at("id")]
    (lost, other) = each((ids[0], ids[1]), (ids[1], ids[0]))
    harm("b1", lost, :changed)
    unmount("a1")
    expect ann.get("/files/{lost}/content").status() == 503

    risks = olga.get("/risks")
    expect risks.int_at("count") == 2 and risks.int_at("unreadable_count") == 1
    expect risks.text_at("files.0.file") == lost and risks.int_at("files.0.protection") == 0
    expect risks.text_at("files.1.file") == other and risks.int_at("files.1.protection") == 1
  })
}

test "a file whose copies share an enclosure is at risk" {
  with_hello((olga, _, id) => {
    expect olga.patch("/disks/b1", `{"enclosure":"a"}`).status() == 200
    expect olga.get("/risks").text_at("files.0.file") == id
  })
}

test "a page of the plan or the risks has a limit of 1 to 10,000" {
  with_hello((olga, _, _) => {
    for path in ["/plan", "/risks"] {
      expect [0, 10_000, 10_001].map(limit => olga.get("{path}?limit={limit}").status())
        == [400, 200, 400]
    }
  })
}
