// The record of one copy. It's in a module of its own so that the only way to change its stage is
// by the methods here, which ask for the evidence that each step needs.
must only panic explicitly

import server/store
import ./turns { Turn }
import ./volumes { Digest, ReadBack }

// A copy's row is saved before its first byte is written, and removed after its last is gone, so
// the rows cover whatever a crash leaves on a disk. Bytes are written only to an incoming copy, and
// erased only from an outgoing one. A kept one has the hash of what was read back from it.
pub type Stage = incoming | kept(Digest) | outgoing

// A stage without what it holds.
pub type StageKind = incoming | kept | outgoing

pub fn Stage.kind(self) -> StageKind {
  match self {
    :incoming => :incoming
    :kept(_) => :kept
    :outgoing => :outgoing
  }
}

// `disk` repeats a part of the key, because the rule on totals is given only the row.
pub type StoredCopy { pub readonly disk: Text, pub readonly size: Size, pub readonly stage: Stage }
  // A hash is recorded only from a read-back.
  claim every method except [keep] { @stage is not :kept(_) or @stage == old @stage }
  // A copy that may be being written is given up only in its file's turn.
  claim every method except [keep, abandon] { old @stage is not :incoming or @stage is :incoming }

pub StoredCopy is store.Row

pub fn StoredCopy.new(disk: Str, size: Size) -> StoredCopy {
  claim result.stage is :incoming

  StoredCopy { disk, size, stage: :incoming }
}

pub fn StoredCopy.keep(edit self, found: ReadBack) {
  claim @stage == :kept(found.sha256) and @disk == found.disk and @size == found.size

  if @stage is not :incoming { panic("a copy isn't given up while it's being written") }
  if found.disk != @disk or found.size != @size { panic("the whole of this copy was read back") }
  @stage = :kept(found.sha256)
}

// Gives up a copy that no file has come to count on.
pub fn StoredCopy.abandon(edit self, _turn: Turn) {
  if @stage is :kept(_) { panic("a kept copy isn't abandoned") }
  @stage = :outgoing
}

// Gives up a copy that its file no longer counts on.
pub fn StoredCopy.discard(edit self) {
  if @stage is :incoming { panic("a file counts only on kept copies") }
  @stage = :outgoing
}
