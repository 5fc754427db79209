// The record of the current or latest scrub, and the schedule of the next.
part of state

// One of a file's copies, by its place in the list of homes, which a move doesn't change.
pub data Position { file_id: Text = "", home: Size = 0 }

// What a scrub has found. The copies that were `checked` include those that were `damaged`.
pub data Totals { checked: Int = 0, damaged: Int = 0, skipped: Int = 0 }

// The current or latest scrub. It takes the files in order of id, and has done all before `next`.
pub data Scrub {
  number: Int = 0,
  is_running: Bool = false,
  started_at: Moment? = none,
  finished_at: Moment? = none,
  idle_since: Moment? = none,  // when it ended or was stopped, or before any, the first start
  next: Position = Position {},
  files_left: Int = 0,
  totals: Totals = Totals {},
}

// Whether the file existed when this scrub started.
pub fn Scrub.covers(self, file: StoredFile) -> Bool { file.scrubs_before < @number }

// Stops counting a deleted file among those that are left.
fn Scrub.leave_out(edit self, id: Str, file: StoredFile) {
  if @is_running and @covers(file) and id >= @next.file_id { @files_left -= 1 }
}

// How long it is until an idle scrub's schedule needs attention.
pub fn Scrub.wait_left(self, interval: Duration?, now: Moment) -> Duration {
  since = @idle_since else return 0s
  if interval is some(length) { length - (now - since) } else { forever }
}

// It does nothing if one is running.
pub fn State.start_scrub(edit self, now: Moment) {
  if @scrub.is_running { return }
  @scrub = Scrub {
    number: plus(@scrub.number, 1),
    is_running: true,
    started_at: now,
    files_left: @files.size(),
  }
}

// It does nothing unless one is running.
pub fn State.stop_scrub(edit self, now: Moment) {
  if not @scrub.is_running { return }
  @scrub.is_running = false
  @scrub.idle_since = now
}

// Begins the wait for the first scrub, or starts one that's due.
pub fn State.keep_scrub_schedule(edit self, interval: Duration?, now: Moment) {
  if @scrub.is_running { return }
  if @scrub.idle_since is none { @scrub.idle_since = now }
  if @scrub.wait_left(interval, now) <= 0s { @start_scrub(now) }
}

fn plus(count: Int, more: Int) -> Int {
  count.checked_add(more) else panic("no count gets that high")
}

pub fn State.is_scrubbing(self, number: Int) -> Bool {
  @scrub.is_running and @scrub.number == number
}

// Adds a batch to the scrub of this number, unless that's been stopped. `next` is none after its
// last batch.
pub fn State.advance_scrub(edit self, number: Int, found: Totals, next: Position?, now: Moment) {
  if not @is_scrubbing(number) { return }
  @scrub.totals = Totals {
    checked: plus(@scrub.totals.checked, found.checked),
    damaged: plus(@scrub.totals.damaged, found.damaged),
    skipped: plus(@scrub.totals.skipped, found.skipped),
  }

  for row in @files.all().from(@scrub.next.file_id) {
    if next is some(position) and row.key() >= position.file_id { break }
    if @scrub.covers(row.value()) { @scrub.files_left -= 1 }
  }

  if next is some(position) {
    @scrub.next = position
  } else {
    @stop_scrub(now)
    @scrub.finished_at = now
  }
}
