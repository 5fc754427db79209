// The record of one copy. It's in a module of its own so that the only way to change its stage is
// by the methods here, which ask for the evidence that each step needs.
must only panic explicitly

import server/store
import ./turns { Turn }
import ./volumes { Digest, ReadBack, Replaced }

// A copy's row is saved before its first byte is written, and removed after its last is gone or as
// it becomes a stray, so the rows cover whatever a crash leaves on a disk. Bytes are written only
// to an incoming copy, and erased only from an outgoing one. A kept one has the hash of what was
// read back from it.
pub type Stage = incoming | kept(Digest) | outgoing

// A stage without what it holds.
pub type StageKind = incoming | kept | outgoing

pub fn Stage.kind(self) -> StageKind {
  match self {
    :incoming => :incoming
    :kept(_) => :kept
    :outgoing => :outgoing
  }
}

// The second share of room that a repair on a copy's own disk takes. It's incoming while the new
// bytes are written, and then outgoing until the old ones, or those of a failed repair, are gone.
pub type Spare = unused | incoming | outgoing

// `disk` repeats a part of the key, because the rule on totals is given only the row.
// `edition` goes up with each repair, so that what was found of the old bytes isn't held against
// the new.
// `excess` is how much a damaged copy was found to have grown by.
pub type StoredCopy {
  pub readonly disk: Text,
  pub readonly size: Size,
  pub readonly stage: Stage,
  pub readonly spare: Spare = :unused,
  pub readonly edition: Int = 0,
  pub readonly excess: Size = 0,
}
  // A hash is recorded only from a read-back.
  claim every method except [keep] { @stage is not :kept(_) or @stage == old @stage }
  // A copy that may be being written is given up only in its file's turn.
  claim every method except [keep, abandon] { old @stage is not :incoming or @stage is :incoming }
  claim every method except [replace, abandon_spare] {
    old @spare is not :incoming or @spare is :incoming
  }

pub StoredCopy is store.Row

pub fn StoredCopy.new(disk: Str, size: Size) -> StoredCopy {
  claim result.stage is :incoming

  StoredCopy { disk, size, stage: :incoming }
}

// What it counts for in its disk's use.
pub fn StoredCopy.room(self) -> Int {
  if @spare is :unused { @size } else { 2 * @size }
}

pub fn StoredCopy.keep(edit self, found: ReadBack) {
  claim @stage == :kept(found.sha256) and @disk == found.disk and @size == found.size

  if @stage is not :incoming { panic("a copy isn't given up while it's being written") }
  if found.disk != @disk or found.size != @size { panic("the whole of this copy was read back") }
  if found.place is not :own { panic("a copy is kept only in its own place") }
  @stage = :kept(found.sha256)
}

// Gives up a copy that no file has come to count on.
pub fn StoredCopy.abandon(edit self, _turn: Turn) {
  if @stage is :kept(_) { panic("a kept copy isn't abandoned") }
  @stage = :outgoing
}

// Gives up a copy that its file no longer counts on.
pub fn StoredCopy.discard(edit self) {
  if @stage is :incoming { panic("a file counts only on kept copies") }
  @stage = :outgoing
}

pub fn StoredCopy.reserve_spare(edit self) {
  if @stage is not :kept(_) or @spare is not :unused {
    panic("a kept copy has one repair at a time")
  }

  @spare = :incoming
}

// The spare room now stands for the old bytes, which a download may still have open.
pub fn StoredCopy.replace(edit self, _replaced: Replaced) {
  if @spare is not :incoming { panic("a repair isn't given up while it's under way") }
  @spare = :outgoing
  @edition += 1
}

// Gives up a repair that wasn't recorded as done.
pub fn StoredCopy.abandon_spare(edit self, _turn: Turn) {
  if @spare is :incoming { @spare = :outgoing }
}

pub fn StoredCopy.release_spare(edit self) {
  if @spare is not :outgoing { panic("only an outgoing spare is erased") }
  @spare = :unused
}

pub fn StoredCopy.set_excess(edit self, excess: Size) { @excess = excess }
