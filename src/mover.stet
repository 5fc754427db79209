// Carries out the plan in the background, a batch at a time. No plan is saved: after a restart or a
// change to the disks, the mover makes a new one from where the copies are.
import cores
import logging
import tasks
import server/rules
import server/saved_state
import ./damage
import ./leftovers
import ./options
import ./planner { Move, rest_between_batches }
import ./readers { Readers }
import ./state { Fault, Reservation, State, database }
import ./strays
import ./surveys
import ./turns { Turn }
import ./volumes { ReadBack, Replaced }

// A deleted file or a disk that's back online can give a stuck file somewhere to go.
const replan_interval = 1m

fn next_replan() -> MonotonicTime { Clock.monotonic() + replan_interval }

pub fn keep_moving() {
  while not tasks.is_canceled() {
    (orders, wakeups) = (database.state().orders_version, database.state().mover_wakeups)
    may_have_more = (not database.state().is_paused and run_plan(orders)) catch failure {
      logging.warn("can't follow the plan", [("why", "{failure}")])
      false
    }

    if not may_have_more { wait_for_news(orders, wakeups) }
  }
}

// Returns once there are new orders or a new wakeup, or it's time to plan again anyway.
fn wait_for_news(orders: Int, wakeups: Int) {
  deadline = next_replan()

  // A scrub's progress wakes a watch too.
  while not has_news(database.state(), orders, wakeups) and not tasks.is_canceled() {
    news = database.watch(state => has_news(state, orders, wakeups))
    if not news.key.wait_until(deadline - Clock.monotonic(), () => news.is_due()) { return }
  }
}

fn has_news(state: State, orders: Int, wakeups: Int) -> Bool {
  state.orders_version != orders or state.mover_wakeups != wakeups
}

// ## Following a plan

// Makes a plan and follows it, until it's done or has to be dropped. Returns whether to plan again
// at once, as it should if a copy moved.
fn run_plan(orders_version: Int) -> Bool {
  var run = Run.new(orders_version)
  while run.next_batch() is some(batch) {
    for move in batch {
      match run.reason_to_drop(move) {
        none => run.attempt(move)
        some(:stopping | :new_orders | :target_offline) => return run.has_moved
        some(:wrong_copy) => return true
      }
    }

    if tasks.sleep(rest_between_batches) is not :woke { break }
    run.take_up_repairs()
    run.give_way_if_due()
  }

  run.has_moved
}

// A plan that's being followed, with what it was made from.
type Run {
  orders_version: Int,
  mover_wakeups: Int,
  offline: List<Text>,
  moves: List<Move>,
  taken: Size = 0,  // how many of the moves have been handed out in batches
  setbacks: Setbacks = Setbacks {},
  gives_way_at: MonotonicTime,
  has_moved: Bool = false,
} where taken <= moves.size

fn Run.new(orders_version: Int) -> Run {
  offline = surveys.offline_disks()
  mover_wakeups = database.state().mover_wakeups
  moves = plan_moves()
  Run { orders_version, mover_wakeups, offline, moves, gives_way_at: next_replan() }
}

fn Run.next_batch(edit self) -> List<Move>? {
  left = @moves[@taken..]
  if left.is_empty() { return none }
  batch = copy left[..planner.batch_size(left, options.current().batch)]
  @taken += batch.size
  batch
}

// Why the rest of a plan is dropped. These are looked for before each move.
type DropReason = stopping | new_orders | target_offline | wrong_copy

fn Run.reason_to_drop(self, move: Move) -> DropReason? {
  if database.state().orders_version != @orders_version { return :new_orders }
  if tasks.is_canceled() { return :stopping }
  if not volumes.is_online(move.to) { return :target_offline }
  if may_be_wrong_copy(move, @offline) { :wrong_copy } else { none }
}

// Which of a file's copies leaves first goes by which were `offline` when the move was planned.
fn may_be_wrong_copy(move: Move, offline: [Text]) -> Bool {
  if move.cause is :damaged | :rebalance { return false }
  file = database.state().files.get(move.file_id) else return false
  volumes.offline_among(file.homes) != file.homes.filter(home => offline.has(home))
}

fn Run.attempt(edit self, move: Move) {
  if try_move(move) { @has_moved = true } else { @setbacks.add(move) }
  if move.cause is not :rebalance { @gives_way_at = next_replan() }
}

// Plans again after a wakeup, so that new repairs go first. That may happen after every batch,
// so it doesn't start over on the moves that have just failed.
fn Run.take_up_repairs(edit self) {
  if database.state().mover_wakeups == @mover_wakeups { return }
  @mover_wakeups = database.state().mover_wakeups
  @setbacks.forget_if_stale()
  @follow(plan_moves().filter(move => not @setbacks.would_recur(move)))
}

// Rebalancing can take days, so it gives way after each minute. It then goes on from where it was,
// so that moves that keep failing can't starve those behind them.
fn Run.give_way_if_due(edit self) {
  if Clock.monotonic() < @gives_way_at { return }
  @follow(urgent_moves() + @moves[@taken..])
  @gives_way_at = next_replan()
}

fn Run.follow(edit self, take moves: List<Move>) {
  @taken = 0
  @moves = moves
}

// The moves that have failed, each with the marks that its file had just afterward. If those have
// changed, one of its copies has since been found damaged or intact, or been replaced, so the move
// is worth another try.
type Setbacks { marks_then: Map<Move, List<Text>> = Map(), stale_at: MonotonicTime? = none }

fn Setbacks.add(edit self, move: Move) {
  @marks_then[move] = marks_of(move)
  @stale_at = next_replan()
}

fn Setbacks.would_recur(self, move: Move) -> Bool { @marks_then.get(move) == marks_of(move) }

// They all get another try once none has failed for a minute.
fn Setbacks.forget_if_stale(edit self) {
  if @stale_at is some(time) and Clock.monotonic() >= time { @marks_then.clear() }
}

fn marks_of(move: Move) -> List<Text> { database.state().files.get(move.file_id)?.damaged else [] }

// The moves that a new plan would make before it rebalances anything.
fn urgent_moves() -> List<Move> {
  var moves = plan_moves()
  moves.truncate(moves.find_where(move => move.cause is :rebalance) else moves.size)
  moves
}

// It's empty if the server is stopping.
fn plan_moves() -> List<Move> {
  survey = surveys.of_every_disk()
  state = database.state()
  cores.compute(() => state.plan(survey).moves) else []
}

// ## Making a move

// A move that fails leaves the file as it was, for the next plan.
fn try_move(move: Move) -> Bool {
  // After a crash, a move would otherwise lose a minute to its own leftovers or to their sweep.
  has_leftovers = not database.state().disks_with_leftovers(move.file_id).is_empty()
  if has_leftovers { _ = leftovers.clear_if_idle(move.file_id) }
  moved = {
    if has_leftovers or move.cause is :damaged {
      leftovers.with_turn_when_free(move.file_id, turn => make_move(turn, move))
    } else {
      leftovers.with_turn(move.file_id, turn => make_move(turn, move))
    }
  } catch failure {
    logging.warn("can't move a copy", [("file", "{move.file_id}"), ("why", "{failure}")])
    return false
  }

  moved == true
}

// Returns whether the copy moved. If so, the old one, or its spare room, is left outgoing.
fn make_move(turn: Turn, move: Move) -> Bool {
  require turn.file_id == move.file_id

  // All that it erases is a stray in the way of its new copy, once it has a good source and the
  // room. Room is reserved only in a place where the records have no copy of the file.
  claim before volumes.erase(held, disk, place) {
    held.file_id == move.file_id
      and volumes.create never called
      and damage.find_intact(id: move.file_id) returned :found(_)
      and any saved_state.Database<State>.change<Reservation?>(_, _) returned some(room) {
        room.file_id == move.file_id and room.disk == disk and room.place == place
      }
  }

  // An old copy is overwritten only by one that this move has read back, and found to be the file.
  claim before volumes.replace(_, found) {
    (any volumes.Writer.finish(_) returned read_back { read_back == found })
      and any saved_state.Database<State>.state() returned saved {
        saved.files.row(found.file_id)?.sha256 == found.sha256
      }
  }

  file = database.state().files.get(move.file_id) else return false

  // Any intact copy will do, so a disk that's dead or damaged can still be retired.
  source = match damage.find_intact(move.file_id, file) {
    :found(disk) => disk
    :no_good_copy => return give_up(move, :no_good_copy)
    :unsure => return give_up(move, :copy_failed)
  }

  survey = surveys.of([move.to])
  if not survey.is_usable(move.to) { return false }
  room = database.change(rules.no_caller(), (state, _) => state.begin_move(move, survey))
    else return false

  found = write_copy(turn, source, room) catch failure {
    logging.warn("can't write a copy", [("file", "{move.file_id}"), ("why", "{failure}")])
    return give_up(move, :copy_failed)
  }

  if found.sha256 != file.sha256 { return give_up(move, :mismatch) }
  if found.place is :own {
    return database.change(rules.no_caller(), (state, _) => state.finish_move(move, found))
  }

  replaced = replace_copy(turn, found) catch failure {
    logging.warn("can't replace a copy", [("file", "{move.file_id}"), ("why", "{failure}")])
    return give_up(move, :copy_failed)
  }

  database.change(rules.no_caller(), (state, _) => state.finish_repair(replaced))
}

// The old bytes keep their room until the downloads that may have them end. Even a rename that
// fails may have happened.
fn replace_copy(turn: Turn, found: ReadBack) -> Replaced {
  claim after volumes.replace returned _ { Readers.outdate(found.disk, found.file_id) called }
  claim after volumes.replace failed _ { Readers.outdate(found.disk, found.file_id) called }

  replaced = volumes.replace(turn, found) catch failure {
    Readers.outdate(found.disk, found.file_id)
    fail failure
  }

  Readers.outdate(found.disk, found.file_id)
  replaced
}

fn write_copy(turn: Turn, source: Str, room: Reservation) -> ReadBack {
  if volumes.has_file(room.disk, turn.file_id, room.place) {
    strays.forget(volumes.erase(turn, room.disk, room.place))
  }

  volumes.copy_between(
    turn,
    source,
    room.disk,
    room.size,
    room.place,
    () => strays.check_room(room.disk),
  )
}

// Records the fault for the operators' report, and returns false. Work that a shutdown has cut
// short isn't at fault.
fn give_up(move: Move, fault: Fault) -> Bool {
  if not tasks.is_canceled() {
    database.change(rules.no_caller(), (state, _) => state.record_fault(move, fault))
  }

  false
}
