// Works out which copies should move, and which should but can't. A plan is only a proposal: each
// move is checked again as it's made, against the disks as they are then.
import ./placement { Candidate }

// `is_usable` and `unrecorded` are as a survey found them. A disk that isn't usable is planned for,
// and reported, as if it were offline.
pub data PlanDisk {
  name: Text,
  enclosure: Text,
  capacity: Int,
  is_retiring: Bool,
  is_usable: Bool,
  unrecorded: Size = 0,
}

// `damaged` are the homes whose copies are marked.
// `misses` is how many tries in a row at moving it have found no good copy.
pub data PlanFile {
  id: Text,
  size: Size,
  homes: List<Text>,
  damaged: List<Text> = [],
  misses: Int = 0,
}

// Why a copy should move. Only a repair, of a damaged one, may go to the disk that it's on.
pub type Cause = damaged | retiring | shared_enclosure | rebalance

// Which of a file's copies moves first, lowest first. One that's damaged or on a retiring disk goes
// before one that shares an enclosure, since moving it may also part the two.
table place_in_line(cause: Cause) -> Int {
  :damaged          => 1
  :retiring         => 2
  :shared_enclosure => 3
  :rebalance        => 4
}

// Why it can't.
pub type Obstacle = no_separate_enclosure | no_room | disk_offline

pub data Move { file_id: Text, size: Size, from: Text, to: Text, cause: Cause }

// A file with nowhere to go, even after all of the plan's moves.
pub data Stuck { file_id: Text, disk: Text, cause: Cause, obstacle: Obstacle }

// A move may need the room that an earlier one frees, so their order matters.
pub data Plan { moves: List<Move>, stuck: List<Stuck> }

pub fn plan(disks: [PlanDisk], take files: List<PlanFile>) -> Plan {
  // Each copy that's marked or on a retiring disk has a move, or else its file is reported.
  claim every file in files {
    every home in file.homes {
      not has_to_move(disks, file, home) or result.moves_or_reports(file.id, home)
    }
  }

  claim every move in result.moves { not is_retiring(disks, move.to) }

  // The largest are the hardest to place, so they choose first. Lost files choose last, since they
  // may never use the room that they're given, and by turns, since any of them may have come back.
  files.sort_by(file => (file.misses, -file.size))

  spec start = files
  var board = Board.new(disks, files)
  board.move_misplaced(edit files, :repairs)
  (repair_count, room_left) = (board.moves.size, copy board.free)
  board.move_misplaced(edit files, :all)
  board.rebalance_all(edit files)
  board.move_misplaced(edit files, :repairs)  // Rebalancing may have made room.
  board.move_misplaced(edit files, :all)
  prove are_tracked(start, files, board.moves)

  stuck = files.filter_map(file => board.explain(file))
  prove every file in files {
    every home in file.homes {
      not has_to_move(disks, file, home) or any report in stuck { report.file_id == file.id }
    }
  }

  Plan { moves: repairs_first(board.moves, repair_count, room_left), stuck }
}

// Brings forward the repairs that were given room late, as a lost file's are, unless they need an
// earlier move to be made. `room` is what the disks have after the moves before `start`.
fn repairs_first(moves: [Move], start: Size, take room: Map<Text, Int>) -> List<Move> {
  claim keeps_moves(moves, result) and keeps_moves(result, moves)

  var first = List<Move>(), rest = List<Move>(), waiting = Set<Text>()
  for at, move in moves {
    if at >= start { room.get_or_insert(move.to, 0) -= move.size }
    is_free = room.get(move.to) is some(left) and left >= 0 and not waiting.has(move.file_id)
    if at < start or (move.cause is :damaged and is_free) {
      first.push(move)
    } else {
      rest.push(move)
      waiting.add(move.file_id)
    }
  }

  first + rest
}

// Nothing of this name may take a copy.
pub spec fn is_retiring(disks: [PlanDisk], name: Str) -> Bool {
  every disk in disks { disk.name != name or disk.is_retiring }
}

pub spec fn has_to_move(disks: [PlanDisk], file: PlanFile, home: Str) -> Bool {
  file.damaged.has(home) or is_retiring(disks, home)
}

pub spec fn Plan.moves_or_reports(self, file_id: Str, disk: Str) -> Bool {
  has_move(@moves, file_id, disk) or any report in @stuck { report.file_id == file_id }
}

spec fn has_move(moves: [Move], file_id: Str, disk: Str) -> Bool {
  any move in moves { move.file_id == file_id and move.from == disk }
}

// The planner works on its own list of files, and no copy leaves a disk or loses its mark there
// without a move.
spec fn is_tracked(was: PlanFile, now: PlanFile, moves: [Move]) -> Bool {
  now.id == was.id
    and every home in was.homes { now.homes.has(home) or has_move(moves, was.id, home) }
    and every home in was.damaged { now.damaged.has(home) or has_move(moves, was.id, home) }
}

spec fn are_tracked(was: [PlanFile], now: [PlanFile], moves: [Move]) -> Bool {
  now.size == was.size and every i in 0..was.size { is_tracked(was[i], now[i], moves) }
}

spec fn keeps_moves(was: [Move], now: [Move]) -> Bool {
  every move in was { now.has(move) }
}

// The disks as they would be after the moves so far. Only unrecorded bytes and kept copies take up
// room here, since other copies are about to be kept or erased.
type Board { disks: Map<Text, PlanDisk>, free: Map<Text, Int>, moves: List<Move> = [] }
  claim every move in @moves { @disks.get(move.to)?.is_retiring == false }
  claim every method {
    identical(@disks, old @disks) and keeps_moves(old @moves, @moves)
  }

fn Board.new(disks: [PlanDisk], files: [PlanFile]) -> Board {
  claim every name, disk in result.disks { disk.name == name and disks.has(disk) }

  var board = Board {
    disks: Map.of(disks, disk => (disk.name, disk)),
    free: Map.of(disks, disk => (disk.name, disk.capacity - disk.unrecorded)),
  }

  for file in files {
    for home in file.homes { board.add_room(home, -file.size) }
  }

  board
}

fn Board.disk(self, name: Str) -> read PlanDisk {
  @disks.get(name) else panic("every home is a disk")
}

fn Board.room_on(self, name: Str) -> Int { @free.get(name) else panic("every home is a disk") }

fn Board.add_room(edit self, name: Str, bytes: Int) { @free[name] = @room_on(name) + bytes }

// The enclosures of the file's other copies.
fn Board.enclosures_beside(self, file: PlanFile, home: Str) -> List<Text> {
  file.homes.filter(other => other != home).map(other => @disk(other).enclosure)
}

// The copies that have to move, in order. Of two with the same cause, an offline one comes first,
// since there may be a disk for only one, and the other still protects its file.
fn Board.misplaced(self, file: PlanFile) -> List<Text> {
  file.homes
    .filter(home => @need_to_move(file, home) is not none)
    .sorted_by(home => (place_in_line(@cause_if_moved(file, home)), @disk(home).is_usable))
}

// Why this copy has to move. It's none if it may stay, though it may still move to rebalance.
fn Board.need_to_move(self, file: PlanFile, home: Str) -> Cause? {
  if file.damaged.has(home) { return :damaged }

  disk = @disk(home)
  if disk.is_retiring { return :retiring }

  is_shared = file.homes.any(other => other != home and @disk(other).enclosure == disk.enclosure)
  if is_shared { :shared_enclosure } else { none }
}

fn Board.cause_if_moved(self, file: PlanFile, home: Str) -> Cause {
  @need_to_move(file, home) else :rebalance
}

// The disk that this file likes best among those that could take the copy at `home`.
fn Board.best_for(self, file: PlanFile, home: Str) -> Candidate? {
  claim if result is some(best) { @disks.get(best.name)?.is_retiring == false }

  candidates = @disks.filter_map((name, disk) => {
    if disk.is_retiring or not disk.is_usable { return none }
    Candidate { name, enclosure: disk.enclosure, capacity: disk.capacity, free: @room_on(name) }
  })

  placement.first_fit(
    placement.rank(file.id, candidates),
    file.size,
    @enclosures_beside(file, home),
  )
}

fn Board.add_move(edit self, edit file: PlanFile, from: Str, to: Str) {
  proved require @disks.get(to)?.is_retiring == false
  claim is_tracked(old file, file, @moves)

  cause = @cause_if_moved(file, from)
  @moves.push(Move { file_id: file.id, size: file.size, from, to, cause })
  @add_room(from, file.size)
  @add_room(to, -file.size)
  file.homes[file.homes.find(from) else panic("a copy moves from one of its homes")] = to
  file.damaged.retain(home => home != from)
}

// A round of repairs leaves out the lost files.
type Round = repairs | all

// Moves misplaced copies until none can move. That ends, since each move leaves one fewer.
fn Board.move_misplaced(edit self, edit files: [PlanFile], round: Round) {
  claim are_tracked(old files, files, @moves)

  loop {
    moves_before = @moves.size
    for edit file in files { @move_misplaced_of(edit file, round) }

    if @moves.size == moves_before { return }
  }
}

fn Board.move_misplaced_of(edit self, edit file: PlanFile, round: Round) {
  claim is_tracked(old file, file, @moves)

  if round is :repairs and (file.damaged.is_empty() or file.misses > 0) { return }
  for home in @misplaced(file) {
    if round is :repairs and not file.damaged.has(home) { continue }
    if @need_to_move(file, home) is none { continue }  // The copy beside it has just left.
    if @best_for(file, home) is some(target) { @add_move(edit file, home, target.name) }
  }
}

fn Board.rebalance_all(edit self, edit files: [PlanFile]) {
  claim are_tracked(old files, files, @moves)

  waiting = @smallest_waiting(files)
  for edit file in files { @rebalance(edit file, waiting) }
}

// For each disk, the size of the smallest misplaced copy that would go there if it had room.
fn Board.smallest_waiting(self, files: [PlanFile]) -> Map<Text, Size> {
  var smallest = Map<Text, Size>()
  for file in files {
    for home in @misplaced(file) {
      avoid = @enclosures_beside(file, home)
      for name, disk in @disks {
        if avoid.has(disk.enclosure) { continue }
        smallest[name] = min(file.size, smallest.get(name) else file.size)
      }
    }
  }

  smallest
}

// Moves each copy that has a better disk to go to. Starting with the worst placed takes the fewest
// moves. A copy only ever goes to a disk with a higher score, so it can't go back and forth.
fn Board.rebalance(edit self, edit file: PlanFile, waiting: Map<Text, Size>) {
  claim is_tracked(old file, file, @moves)

  for home in file.homes.sorted_by(home => @score(file, home)) {
    if @need_to_move(file, home) is not none { continue }

    target = @best_for(file, home) else continue

    // Misplaced copies have the first pick of room that's been freed. A later plan uses the rest.
    if waiting.get(target.name) is some(size) and size <= target.free { continue }
    if @score(file, target.name) > @score(file, home) { @add_move(edit file, home, target.name) }
  }
}

fn Board.score(self, file: PlanFile, disk: Str) -> F64 {
  placement.score(file.id, disk, @disk(disk).capacity)
}

// Returns none unless the file still has a misplaced copy.
fn Board.explain(self, file: PlanFile) -> Stuck? {
  claim if result is some(report) {
    report.file_id == file.id
  } else {
    every home in file.homes {
      @disks.get(home)?.is_retiring == false and not file.damaged.has(home)
    }
  }

  home = try @misplaced(file).first()
  avoid = @enclosures_beside(file, home)
  separate = @disks.values().filter(disk => not disk.is_retiring and not avoid.has(disk.enclosure))
  obstacle: Obstacle = if separate.is_empty() {
    :no_separate_enclosure
  } else if separate.any(disk => file.size <= @room_on(disk.name)) {
    :disk_offline
  } else {
    :no_room
  }

  Stuck { file_id: file.id, disk: home, cause: @cause_if_moved(file, home), obstacle }
}

pub data BatchLimits { moves: Size = 100, bytes: Size = 256 << 20 } where moves >= 1

// This leaves the disks to members for a while.
pub const rest_between_batches = 1s

// How many of these moves, from the first, make the next batch. A file that's over the limit on
// bytes goes in a batch by itself.
pub fn batch_size(moves: [Move], limits: BatchLimits) -> Size {
  require not moves.is_empty()
  claim 1 <= result <= min(moves.size, limits.moves)
  claim result == 1 or moves[..result].sum(move => move.size) <= limits.bytes
  claim result == min(moves.size, limits.moves)
    or moves[..result + 1].sum(move => move.size) > limits.bytes

  var count: Size = 1, room: Int = limits.bytes - moves[0].size
  while count < min(moves.size, limits.moves) and moves[count].size <= room {
    room -= moves[count].size
    count += 1
  }

  count
}
