// Records what a read of a kept copy finds. It marks a damaged copy, and clears the mark of one
// that matches after all.
import io
import logging
import system
import server/rules
import server/work_queue
import ./state { StoredFile, database }
import ./volumes { Digest, Mount }

// How a copy stood just before it was opened.
pub type Inspection {
  pub readonly file_id: Text,
  pub readonly disk: Text,
  was_marked: Bool,
  mount: Mount?,
}

pub fn Inspection.new(file_id: Str, file: StoredFile, disk: Str) -> Inspection {
  Inspection { file_id, disk, was_marked: file.damaged.has(disk), mount: volumes.mount_of(disk) }
}

// Reads the copy through, and fails unless it's the file.
pub fn Inspection.read_through(self, opened: io.File, expected: Digest) {
  volumes.read_checked(opened, expected, _ => {})

  // A mark that was made meanwhile stays, since it may be for a part that had already been read.
  if @was_marked { @submit(:intact) }
}

// Marks the copy, unless the failure may not be its fault.
pub fn Inspection.report(self, failure: io.Error) {
  if failure.reason is :canceled { return }
  logging.warn("can't read a copy", [("file", "{@file_id}"), ("why", "{failure}")])
  if failure.reason.is_transient() or @mount is none or volumes.mount_of(@disk) != @mount { return }
  @submit(:damaged)
}

pub type Verdict = intact | damaged

pub data Finding { file_id: Text, disk: Text, verdict: Verdict }

// A download is a route that only reads, so another task saves what it finds. The queue needs no
// limit, since whoever adds to it waits.
pub locked port Findings = work_queue.Queue<Finding, ()>

pub fn new_queue() -> work_queue.Queue<Finding, ()> { work_queue.new(system.no_limit) }

// What a download has found counts even if its client hangs up now.
fn Inspection.submit(self, verdict: Verdict) {
  finding = Finding { file_id: @file_id, disk: @disk, verdict }
  as_cleanup(() => work_queue.call(Findings, finding)) catch failure {
    logging.warn("can't save a copy's state", [("file", "{@file_id}"), ("why", "{failure}")])
  }
}

pub fn keep_recording() { work_queue.worker(Findings, record) }

fn record(finding: Finding) {
  database.change(rules.no_caller(), (state, tx) => {
    tx.allow_when_full()
    match finding.verdict {
      :intact => state.clear_mark(finding.file_id, finding.disk)
      :damaged => state.mark_damaged(finding.file_id, finding.disk)
    }
  })
}
