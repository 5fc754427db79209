import random

// A disk in the enclosure that its name begins with.
fn disk(name: Str, capacity: Int, is_retiring: Bool = false, is_usable: Bool = true) -> PlanDisk {
  PlanDisk { name, enclosure: name[..1], capacity, is_retiring, is_usable }
}

fn file(id: Str, size: Size, take homes: List<Text>) -> PlanFile { PlanFile { id, size, homes } }

// Makes the moves one by one, and fails the test at any that breaks a rule.
fn replay(disks: [PlanDisk], edit files: List<PlanFile>, moves: [Move]) {
  for move in moves {
    at = files.find_where(each => each.id == move.file_id) else panic("it moves a known file")
    expect can_take(disks, files, files[at], move.from, move.to)
    expect files[at].homes.has(move.from)
    expect (move.cause is :damaged) == files[at].damaged.has(move.from)
    expect not files[at].homes.has(move.to) or (move.cause is :damaged and move.to == move.from)
    files[at].damaged.retain(home => home != move.from)
    files[at].homes =
      files[at].homes.map(home => if home == move.from { copy move.to } else { copy home })
  }
}

fn named(disks: [PlanDisk], name: Str) -> PlanDisk {
  disks.first_where(each => each.name == name) else panic("it's a known disk")
}

fn load_on(files: [PlanFile], name: Str) -> Int {
  files.sum(each => if each.homes.has(name) { each.size } else { 0 })
}

fn shares_enclosure(disks: [PlanDisk], moved: PlanFile, from: Str, to: Str) -> Bool {
  moved.homes.any(
    home => home != from and named(disks, home).enclosure == named(disks, to).enclosure
  )
}

fn can_take(disks: [PlanDisk], files: [PlanFile], moved: PlanFile, from: Str, to: Str) -> Bool {
  target = named(disks, to)
  target.is_usable
    and not target.is_retiring
    and load_on(files, to) + target.unrecorded + moved.size <= target.capacity
    and not shares_enclosure(disks, moved, from, to)
}

// The homes of this file's copies that have to move.
fn bad_homes_of(disks: [PlanDisk], checked: PlanFile) -> List<Text> {
  checked.homes.filter(home => {
    checked.damaged.has(home)
      or named(disks, home).is_retiring
      or shares_enclosure(disks, checked, home, home)
  })
}

// Any disks and any files that fit on them, including files with copies in one enclosure. Some
// disks also have strays, which may overfill them, and some files are damaged or lost.
fn random_store(seed: u64) -> (List<PlanDisk>, List<PlanFile>) {
  var rng = random.new(seed), disks = List<PlanDisk>(), files = List<PlanFile>()
  for i in 0..1 + rng.below(7) {
    name = "{rng.below(4)}-{i}"
    disks.push(
      disk(name, 1 + rng.below(40), is_retiring: rng.below(4) == 0, is_usable: rng.below(8) > 0)
    )
  }

  for i in 0..rng.below(25) {
    size = Size(rng.below(10))
    var roomy = disks.filter(each => load_on(files, each.name) + size <= each.capacity)
    rng.shuffle(edit roomy)
    homes = roomy.first_items(1 + rng.below(3)).map(each => each.name)
    if not homes.is_empty() { files.push(file("file {i}", size, homes)) }
  }

  for edit each in disks {
    if rng.below(3) == 0 { each.unrecorded = Size(rng.below(20)) }
  }

  for edit each in files {
    each.damaged = each.homes.filter(_ => rng.below(5) == 0)
    if rng.below(8) == 0 { each.misses = 1 + rng.below(2) }
  }

  (disks, files)
}

test "every move is safe, and just the files with nowhere to go are reported" (seed: u64) {
  (disks, start) = random_store(seed)
  var files = copy start
  planned = plan(disks, files)
  replay(disks, edit files, planned.moves)

  for each_file in files {
    bad_homes = bad_homes_of(disks, each_file)
    reports = planned.stuck.filter(stuck => stuck.file_id == each_file.id)
    expect reports.size == min(bad_homes.size, 1)
      and reports.all(stuck => bad_homes.has(stuck.disk))
    for home in bad_homes {
      expect not disks.any(target => can_take(disks, files, each_file, home, target.name))
    }
  }
}

test "no copy is rebalanced onto a disk that could take one that has to move" (seed: u64) {
  (disks, start) = random_store(seed)
  var files = copy start
  for move in plan(disks, files).moves {
    if move.cause is :rebalance {
      for waiting in files {
        for home in bad_homes_of(disks, waiting) {
          expect not can_take(disks, files, waiting, home, move.to)
        }
      }
    }

    replay(disks, edit files, [move])
  }
}

test "no good copy moves while a dead one of its file has to, and has somewhere to go" (seed: u64) {
  var (disks, files) = random_store(seed)
  for i, edit each in disks { each.is_usable = (seed >> i) % 4 > 0 }
  for move in plan(disks, files).moves {
    moved = files.first_where(each => each.id == move.file_id) else panic("it moves a known file")
    if move.cause is :retiring | :shared_enclosure and named(disks, move.from).is_usable {
      for home in bad_homes_of(disks, moved) {
        // One that only shares an enclosure waits for those on retiring disks, which may part them.
        if move.cause is :retiring and not named(disks, home).is_retiring { continue }
        expect named(disks, home).is_usable
          or not disks.any(target => can_take(disks, files, moved, home, target.name))
      }
    }

    replay(disks, edit files, [move])
  }
}

test "planning again and again comes to rest" (seed: u64) {
  (disks, start) = random_store(seed)
  var files = copy start
  for _ in 0..10 { replay(disks, edit files, plan(disks, files).moves) }
  expect plan(disks, files).moves.is_empty()
}

// Places files as uploads would be, on disks that all have room.
fn uploaded(disks: [PlanDisk], count: Size, copies: Size) -> List<PlanFile> {
  candidates = disks.map(each => {
    Candidate { name: each.name, enclosure: each.enclosure, capacity: each.capacity, free: 1 }
  })

  List.filled_by(count, i => {
    homes = placement.choose(placement.rank("{i}", candidates), 1, copies).map(each => each.name)
    file("{i}", 1, homes.sorted())
  })
}

test "a disk that's added or retired moves only its own copies, to where uploads would put them" {
  (copies, changed) = (each(1, 2, 3), each("a2", "d1"))
  others = [disk("a1", 1_000), disk("b1", 2_000), disk("b2", 500), disk("c1", 1_500)]
  with_it = others[..] + [disk(changed, 1_500)]
  var files = uploaded(others, 100, copies)
  expect plan(others, files).moves.is_empty()

  arrivals = plan(with_it, files).moves
  expect not arrivals.is_empty() and arrivals.all(move => move.to == changed)
  replay(with_it, edit files, arrivals)
  expect files.map(each => each.homes.sorted())
    == uploaded(with_it, 100, copies).map(each => each.homes)

  retired = others[..] + [disk(changed, 1_500, is_retiring: true)]
  departures = plan(retired, files).moves
  expect departures.size == arrivals.size and departures.all(move => move.from == changed)
  replay(retired, edit files, departures)
  expect files.map(each => each.homes.sorted())
    == uploaded(others, 100, copies).map(each => each.homes)
}

test "a report says what's in the way" {
  (spare, obstacle) = each(
    (disk("b2", 100), Obstacle.no_separate_enclosure),
    (disk("c1", 9), Obstacle.no_room),
    (disk("c1", 100, is_usable: false), Obstacle.disk_offline),
  )
  disks = [disk("a1", 10, is_retiring: true), disk("b1", 1 << 40), spare]
  expect plan(disks, [file("f", 10, ["a1", "b1"])]).stuck
    == [Stuck { file_id: "f", disk: "a1", cause: :retiring, obstacle }]
}

test "repairs go first, largest first, to the best disk that has room for one more copy" {
  disks = [disk("a1", 1 << 40), disk("b1", 100, is_retiring: true), disk("c1", 100), disk("a2", 9)]
  files = [
    file("sound", 30, ["a1", "b1"]),
    PlanFile { ..file("small", 1, ["a1", "c1"]), damaged: ["a1"] },
    PlanFile { ..file("large", 20, ["a1", "b1"]), damaged: ["b1"] },
  ]

  expect plan(disks, files).moves.map(move => "{move.file_id} {move.from} {move.to} {move.cause}")
    == ["large b1 c1 damaged", "small a1 a1 damaged", "sound b1 c1 retiring"]
}

test "a lost file's repair goes before other moves, but gets room after them" {
  capacity = each(10, 11)
  disks = [disk("a1", 100, is_retiring: true), disk("b1", capacity)]
  files = [
    PlanFile { ..file("lost", 6, ["a1"]), damaged: ["a1"], misses: 1 },
    file("sound", 5, ["a1"]),
  ]
  expected: List<Text> = if capacity == 11 { ["lost", "sound"] } else { ["sound"] }
  expect plan(disks, files).moves.map(move => move.file_id) == expected
}

test "where room is plentiful, every repair that can be made at once goes first" (seed: u64) {
  var (disks, files) = random_store(seed)
  for edit each in disks { each.capacity += 1_000 }
  var others = List<Text>()  // the files that have had another kind of move
  for move in plan(disks, files).moves {
    if move.cause is not :damaged { others.push(move.file_id) }
    expect others.is_empty() or others.has(move.file_id)
  }
}

test "large files are placed before small ones can break up the room" {
  disks = [disk("a1", 12, is_retiring: true), disk("b1", 8), disk("c1", 4)]
  files = List.filled_by(4, i => file("{i}", 1, ["a1"])) + [file("large", 8, ["a1"])]
  expect plan(disks, files).stuck.is_empty()
}

test "room that rebalancing frees goes to a stuck file first" {
  disks = [
    disk("a1", 1_000, is_retiring: true),
    disk("b1", 1 << 40),
    disk("c1", 1_000),
    disk("d1", 1),
  ]
  files = [
    file("waiting", 1_000, ["a1", "b1"]),
    file("leaving c1", 1_000, ["c1"]),
    file("prefers c1", 1, ["d1", "b1"]),
  ]

  expect plan(disks, files).stuck.is_empty()
}

test "a batch takes as many moves as its limits allow" {
  moves = [4, 6, 1, 11, 0, 0, 0, 0].map(size => {
    Move { file_id: "f", size, from: "a1", to: "b1", cause: :retiring }
  })

  limits = BatchLimits { moves: 3, bytes: 10 }
  expect [0, 2, 3, 4, 7].map(at => batch_size(moves[at..], limits)) == [2, 1, 1, 3, 1]
}
