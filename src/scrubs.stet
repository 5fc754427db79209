// Reads every copy in the background, a batch at a time, to find damage before it's needed, and
// takes back the strays that can make up for it. Also has the routes by which operators start, stop
// and follow that.
import cores
import error
import json { Json }
import logging
import tasks
import server/http { Request, Response, Staff }
import server/rules
import server/saved_state
import server/verbs { Verbs }
import ./damage { Inspection, Verdict }
import ./leftovers
import ./options
import ./planner { BatchLimits, rest_between_batches }
import ./readers { Readers }
import ./stages { StoredCopy }
import ./state { Position, Scrub, State, Totals, database }
import ./strays
import ./surveys
import ./turns { Turn }
import ./volumes

pub fn add_routes(edit router: http.Router<Text>) {
  router.read("GET /scrub", (_: Staff<Text>) => view(database.state().scrub))
  router.write("POST /scrub", start_by_hand)
  router.write("POST /scrub/stop", stop)
}

data ScrubView {
  is_running: Bool,
  started_at: Moment?,
  finished_at: Moment?,
  files_left: Int,
  checked: Int,
  damaged: Int,
  skipped: Int,
}

ScrubView is Json { writes_null = true }

fn view(scrub: Scrub) -> ScrubView {
  ScrubView {
    is_running: scrub.is_running,
    started_at: scrub.started_at,
    finished_at: scrub.finished_at,
    files_left: scrub.files_left,
    checked: scrub.totals.checked,
    damaged: scrub.totals.damaged,
    skipped: scrub.totals.skipped,
  }
}

fn start_by_hand(operator: Staff<Text>, request: Request) -> Response {
  database.write(request, operator, (state, tx) => {
    state.start_scrub(tx.now)
    http.json_of(202, view(state.scrub))
  })
}

fn stop(operator: Staff<Text>, request: Request) -> Response {
  database.write(request, operator, (state, tx) => {
    state.stop_scrub(tx.now)
    http.empty(204)
  })
}

// If a mark or a batch can't be saved, this fails, and is started again to repeat that batch.
pub fn keep_scrubbing() {
  // It writes nothing to a disk, and erases only the copies that the records have given up.
  claim never uses files except [files.read, saved_state.Store, volumes.read_stray, leftovers.clear]

  // Nor does it reserve a stray's place, which would have that erased after a crash.
  claim never uses StoredCopy.new except [State.take_stray]
  claim never uses StoredCopy.reserve_spare

  while not tasks.is_canceled() {
    if database.state().scrub.is_running {
      run_batch()
      _ = tasks.sleep(rest_between_batches)
    } else {
      keep_schedule()
    }
  }
}

// The schedule goes by the machine's clock, which may be set meanwhile.
const longest_wait = 1m

fn keep_schedule() {
  interval = options.current().scrub_interval
  left = database.state().scrub.wait_left(interval, Clock.now())
  if left > 0s {
    news = database.watch(state => state.scrub.is_running)
    _ = news.key.wait_until(min(left, longest_wait), () => news.is_due())
    return
  }

  database.change(rules.no_caller(), (state, tx) => {
    tx.allow_when_full()
    state.keep_scrub_schedule(interval, tx.now)
  })
}

fn run_batch() {
  // Only a stray that's been counted is taken. If the server can't look, copies will be skipped.
  strays.count_where_needed() catch _ {}
  batch = plan_batch() else return
  var found = Totals {}
  for copies in batch.copies.chunks_by(position => position.file_id[..]) {
    if not check_file(batch.number, copies, edit found) { return }
  }

  if tasks.is_canceled() { return }  // The last copy wasn't really skipped.
  database.change(rules.no_caller(), (state, tx) => {
    tx.allow_when_full()
    state.advance_scrub(batch.number, found, batch.next, tx.now)
  })
}

// It's none if the server is stopping.
fn plan_batch() -> Batch? {
  (state, limits) = (database.state(), options.current().batch)
  cores.compute(() => next_batch(state, limits))
}

// `next` is where the scrub of this number goes on from, unless this is its last batch.
data Batch { number: Int, copies: List<Position>, next: Position? }

// A copy that's over the limit on bytes goes in a batch by itself.
fn next_batch(state: State, limits: BatchLimits) -> Batch {
  claim result.copies.size <= limits.moves
  claim result.next is none or not result.copies.is_empty()

  scrub = state.scrub
  var copies = List<Position>(), room: Int = limits.bytes
  for row in state.files.all().from(scrub.next.file_id) {
    file = row.value()
    if not scrub.covers(file) { continue }

    first = if row.key() == scrub.next.file_id { scrub.next.home } else { 0 }
    for home in first..file.homes.size {
      position = Position { file_id: row.key(), home }
      if not copies.is_empty() and (copies.size == limits.moves or file.size > room) {
        return Batch { number: scrub.number, copies, next: position }
      }

      copies.push(position)
      room -= file.size
    }
  }

  Batch { number: scrub.number, copies, next: none }
}

// Checks these copies of one file. Returns false if the scrub or the server is stopping.
fn check_file(number: Int, copies: [Position], edit found: Totals) -> Bool {
  id = copies[0].file_id
  if strays.holders_of(id).is_empty() {
    return check_copies(number, copies, edit found, (seen, _) => {
      if not database.state().is_current(id, seen.disk, seen.edition) {
        _ = leftovers.clear_if_idle(id)
      }
    })
  }

  // The turn comes before any mark, or the mover would set about a repair ahead of the stray.
  leftovers.with_turn_when_free(id, turn => {
    check_copies(number, copies, edit found, (seen, verdict) => {
      if calls_for_stray(seen.disk, verdict) { take_stray(turn, number, seen.disk) }
    })
  }) else false
}

// `follow_up` is called for each copy, once it's been checked or skipped.
fn check_copies(
  number: Int,
  copies: [Position],
  edit found: Totals,
  follow_up: fn(Inspection, Verdict?) fails error.Error,
) -> Bool {
  for position in copies {
    if not tasks.yield_now() or not database.state().is_scrubbing(number) { return false }
    (inspection, verdict) = check_copy(position, edit found) else continue
    follow_up(inspection, verdict)
  }

  true
}

// Checks the copy wherever it is now. One of a file that's been deleted isn't counted.
fn check_copy(position: Position, edit found: Totals) -> (Inspection, Verdict?)? {
  id = position.file_id
  loop {
    file = try database.state().files.get(id)
    disk = file.homes[position.home]
    inspection = damage.inspect(id, disk) else continue
    verdict = {
      // Like a download, this keeps the copy from being erased while it's open.
      _reading = Readers.begin(disk, id)
      if not database.state().counts_on(id, disk) { continue }
      damage.examine(inspection, file)
    }

    if verdict is not none { found.checked += 1 }
    if verdict == :damaged { found.damaged += 1 }
    if verdict is none and database.state().files.has(id) { found.skipped += 1 }
    return (inspection, verdict)
  }
}

// Whether the copy on this disk was found damaged, or skipped for being offline on a retiring disk.
fn calls_for_stray(disk: Str, verdict: Verdict?) -> Bool {
  if verdict is not none { return verdict == :damaged }
  database.state().disks.get(disk)?.is_retiring == true and not volumes.is_online(disk)
}

// Has the file count on its best stray that matches, if any, in place of its copy on `from`.
fn take_stray(turn: Turn, number: Int, from: Str) {
  claim before State.take_stray(_, move, found) {
    any volumes.read_stray(_, disk, _) returned read_back { disk == move.to and read_back == found }
  }

  id = turn.file_id
  survey = surveys.of_every_disk()
  (holders, moves) = (strays.holders_of(id), database.state().moves_to_strays(id, from, survey))
  for move in moves.filter(move => holders.has(move.to)) {
    found = volumes.read_stray(turn, move.to, move.size) catch failure {
      if tasks.is_canceled() { return }
      logging.warn("can't take a stray", [("file", "{id}"), ("why", "{failure}")])
      continue
    }

    if found.sha256 != database.state().files.get(id)?.sha256 {
      logging.warn("a stray isn't its file", [("disk", "{move.to}"), ("file", "{id}")])
      continue
    }

    is_taken = strays.while_taking(move.to, id, move.size, () => {
      database.change(rules.no_caller(), (state, tx) => {
        tx.allow_when_full()
        state.is_scrubbing(number) and state.take_stray(move, found)
      })
    })

    if is_taken {
      logging.info("took a stray", [("disk", "{move.to}"), ("file", "{id}"), ("from", "{from}")])
      return
    }
  }
}
