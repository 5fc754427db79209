// Records what a read of a kept copy finds. It marks a damaged copy, and clears the mark of one
// that matches after all.
import io
import logging
import system
import server/rules
import server/saved_state
import server/work_queue
import ./state { State, StoredFile, database }
import ./volumes { Digest, Presence }

// How a copy stood just before it was opened. Its `presence` is none if the server couldn't look.
pub type Inspection {
  pub readonly file_id: Text,
  pub readonly disk: Text,
  pub readonly edition: Int,
  pub readonly was_marked: Bool,
  presence: Presence?,
}

// Returns none if the file no longer counts on this copy.
pub fn inspect(file_id: Str, disk: Str) -> Inspection? {
  claim if result is some(inspection) { inspection.file_id == file_id and inspection.disk == disk }
  claim if result is some(inspection) {
    any saved_state.Database<State>.state() returned saved {
      saved.files.row(file_id)?.damaged.has(disk) == inspection.was_marked
    }
  }

  state = database.state()
  file = try state.files.get(file_id)
  if not file.homes.has(disk) { return none }
  Inspection {
    file_id,
    disk,
    edition: state.edition_of(file_id, disk),
    was_marked: file.damaged.has(disk),
    presence: volumes.look_for(disk) catch _ { none },
  }
}

// Reads the copy through, and fails unless it's the file.
pub fn Inspection.read_through(self, opened: io.File, expected: Digest) {
  volumes.read_checked(opened, expected, _ => {})

  // A mark that was made meanwhile stays, since it may be for a part that had already been read.
  if @was_marked {
    _ = @submit(:intact) catch _ { false }
  }
}

// Marks the copy, unless the failure may not be its fault, and returns whether it did. Fails if the
// mark can't be saved.
pub fn Inspection.report(self, failure: io.Error) -> Bool {
  if failure.reason is :canceled { return false }
  logging.warn("can't read a copy", [("file", "{@file_id}"), ("why", "{failure}")])

  (@is_to_blame(failure) catch _ { false }) and @submit(:damaged)
}

// Wrong bytes are the copy's own fault. Any other failure could come of its disk's having been away
// for a moment, so unless that's ruled out, the copy has to fail again.
fn Inspection.is_to_blame(self, failure: io.Error) -> Bool {
  some(:online(mount)) = @presence else return false
  if volumes.blame_for(failure) is not :disk_or_copy { return false }
  is_certain = match failure.reason {
    :changed => true
    :missing | :not_folder => false  // An absence may be too short to change the directory's time.
    else => volumes.look_for(@disk) == :online(mount)
  }

  (is_certain or volumes.fails_in_place(@disk, @file_id)) and volumes.has_same_folder(@disk, mount)
}

// Reads a copy through, and records what it finds. Returns none if that says nothing of the copy.
pub fn examine(inspection: Inspection, file: StoredFile) -> Verdict? {
  claim if succeeds and result == :intact {
    volumes.open_copy(inspection.disk, inspection.file_id, file.size) returned _
      and volumes.read_checked(_, file.sha256, _) returned _
  }

  if inspection.presence is not some(:online(_)) { return none }
  {
    opened = volumes.open_copy(inspection.disk, inspection.file_id, file.size)
    inspection.read_through(opened, file.sha256)
  } catch failure {
    return if inspection.report(failure) { :damaged } else { none }
  }

  :intact
}

pub type Verdict = intact | damaged

// `no_good_copy` means that each is damaged or offline, and `unsure` that some other reason, such
// as too many open files, kept one from being checked.
pub type Search = found(disk: Text) | no_good_copy | unsure

// Reads the file's copies until one matches.
pub fn find_intact(id: Str, file: StoredFile) -> Search {
  claim if succeeds and result is :found(source) {
    file.homes.has(source) and any examine(inspection, expected) returned some(:intact) {
      inspection.disk == source and inspection.file_id == id and expected == file
    }
  }

  var is_unsure = false
  for home in file.marked_last() {
    inspection = inspect(id, home) else break  // The file has been deleted.
    verdict = examine(inspection, file)
    if verdict == :intact { return :found(home) }
    if verdict is none and (volumes.is_online(home) catch _ { true }) { is_unsure = true }
  }

  if is_unsure { :unsure } else { :no_good_copy }
}

pub data Finding { file_id: Text, disk: Text, edition: Int, verdict: Verdict, size_found: Size? }

// A download is a route that only reads, so another task saves what it finds. The queue needs no
// limit, since whoever adds to it waits.
pub locked port Findings = work_queue.Queue<Finding, Bool>

pub fn new_queue() -> work_queue.Queue<Finding, Bool> { work_queue.new(system.no_limit) }

// What a download has found counts even if its client hangs up now.
fn Inspection.submit(self, verdict: Verdict) -> Bool {
  size_found = volumes.size_of(@disk, @file_id)
  finding = Finding { file_id: @file_id, disk: @disk, edition: @edition, verdict, size_found }
  as_cleanup(() => work_queue.call(Findings, finding)) catch failure {
    logging.warn("can't save a copy's state", [("file", "{@file_id}"), ("why", "{failure}")])
    fail failure
  }
}

pub fn keep_recording() { work_queue.worker(Findings, record) }

// Returns false if the copy has been moved, replaced or deleted meanwhile.
fn record(finding: Finding) -> Bool {
  database.change(rules.no_caller(), (state, tx) => {
    tx.allow_when_full()
    if not state.is_current(finding.file_id, finding.disk, finding.edition) { return false }
    match finding.verdict {
      :intact => state.clear_mark(finding.file_id, finding.disk)
      :damaged => state.mark_damaged(finding.file_id, finding.disk, finding.size_found)
    }

    true
  })
}
