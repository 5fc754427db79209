// Reads every copy in the background, a batch at a time, to find damage before it's needed. Also
// has the routes by which operators start, stop and follow that.
import cores
import json { Json }
import tasks
import server/http { Request, Response, Staff }
import server/rules
import server/verbs { Verbs }
import ./damage
import ./leftovers
import ./mover
import ./options
import ./planner { BatchLimits }
import ./readers { Readers }
import ./state { Position, Scrub, State, Totals, database }

pub fn add_routes(edit router: http.Router<Text>) {
  router.read("GET /scrub", (_: Staff<Text>) => view(database.state().scrub))
  router.write("POST /scrub", start_by_hand)
  router.write("POST /scrub/stop", stop)
}

data ScrubView {
  is_running: Bool,
  started_at: Moment?,
  finished_at: Moment?,
  files_left: Int,
  checked: Int,
  damaged: Int,
  skipped: Int,
}

ScrubView is Json { writes_null = true }

fn view(scrub: Scrub) -> ScrubView {
  ScrubView {
    is_running: scrub.is_running,
    started_at: scrub.started_at,
    finished_at: scrub.finished_at,
    files_left: scrub.files_left,
    checked: scrub.totals.checked,
    damaged: scrub.totals.damaged,
    skipped: scrub.totals.skipped,
  }
}

fn start_by_hand(operator: Staff<Text>, request: Request) -> Response {
  database.write(request, operator, (state, tx) => {
    state.start_scrub(tx.now)
    http.json_of(202, view(state.scrub))
  })
}

fn stop(operator: Staff<Text>, request: Request) -> Response {
  database.write(request, operator, (state, tx) => {
    state.stop_scrub(tx.now)
    http.empty(204)
  })
}

// If a mark or a batch can't be saved, this fails, and is started again to repeat that batch.
pub fn keep_scrubbing() {
  while not tasks.is_canceled() {
    if database.state().scrub.is_running {
      run_batch()
      _ = tasks.sleep(mover.rest_between_batches)
    } else {
      keep_schedule()
    }
  }
}

// The schedule goes by the machine's clock, which may be set meanwhile.
const longest_wait = 1m

fn keep_schedule() {
  interval = options.current().scrub_interval
  left = database.state().scrub.wait_left(interval, Clock.now())
  if left > 0s {
    news = database.watch(state => state.scrub.is_running)
    _ = news.key.wait_until(min(left, longest_wait), () => news.is_due())
    return
  }

  database.change(rules.no_caller(), (state, tx) => {
    tx.allow_when_full()
    state.keep_scrub_schedule(interval, tx.now)
  })
}

fn run_batch() {
  batch = plan_batch() else return
  var found = Totals {}
  for position in batch.copies {
    if not tasks.yield_now() or not database.state().is_scrubbing(batch.number) { return }
    check_copy(position, edit found)
  }

  if tasks.is_canceled() { return }  // The last copy wasn't really skipped.
  database.change(rules.no_caller(), (state, tx) => {
    tx.allow_when_full()
    state.advance_scrub(batch.number, found, batch.next, tx.now)
  })
}

// It's none if the server is stopping.
fn plan_batch() -> Batch? {
  (state, limits) = (database.state(), options.current().batch)
  cores.compute(() => next_batch(state, limits))
}

// `next` is where the scrub of this number goes on from, unless this is its last batch.
data Batch { number: Int, copies: List<Position>, next: Position? }

// A copy that's over the limit on bytes goes in a batch by itself.
fn next_batch(state: State, limits: BatchLimits) -> Batch {
  claim result.copies.size <= limits.moves
  claim result.next is none or not result.copies.is_empty()

  scrub = state.scrub
  var copies = List<Position>(), room: Int = limits.bytes
  for row in state.files.all().from(scrub.next.file_id) {
    file = row.value()
    if not scrub.covers(file) { continue }

    first = if row.key() == scrub.next.file_id { scrub.next.home } else { 0 }
    for home in first..file.homes.size {
      position = Position { file_id: row.key(), home }
      if not copies.is_empty() and (copies.size == limits.moves or file.size > room) {
        return Batch { number: scrub.number, copies, next: position }
      }

      copies.push(position)
      room -= file.size
    }
  }

  Batch { number: scrub.number, copies, next: none }
}

// Checks the copy wherever it is now. One of a file that's been deleted isn't counted.
fn check_copy(position: Position, edit found: Totals) {
  id = position.file_id
  loop {
    file = database.state().files.get(id) else return
    disk = file.homes[position.home]
    inspection = damage.inspect(id, disk) else continue
    verdict = {
      // Like a download, this keeps the copy from being erased while it's open.
      _reading = Readers.begin(disk, id)
      if not database.state().counts_on(id, disk) { continue }
      damage.examine(inspection, file)
    }

    if verdict is not none { found.checked += 1 }
    if verdict == :damaged { found.damaged += 1 }
    if verdict is none and database.state().files.has(id) { found.skipped += 1 }
    if not database.state().is_current(id, disk, inspection.edition) { leftovers.clear_if_idle(id) }
    return
  }
}
