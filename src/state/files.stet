// The members' files, and how one is added, found and deleted.
part of state

// `homes` are the disks that have its kept copies. Its bytes never change.
pub data StoredFile {
  owner: Text,
  name: Text,
  size: Size,
  sha256: Digest,
  uploaded_at: Moment,
  homes: List<Text>,
  fault: Fault? = none,        // of its latest move
  fault_target: Text? = none,  // where that move was going
  misses: Int = 0,             // how many moves in a row have found no good copy
  damaged: List<Text> = [],    // the homes whose copies are marked
  scrubs_before: Int = 0,      // how many scrubs had started when it was uploaded
}

pub data FileIndexes { owner: store.Index<Text>, owner_and_name: store.Index<(Text, Text)> }

pub FileIndexes is store.Indexes<Text, StoredFile> {
  fn add_keys(edit self, _id: Text, file: StoredFile) {
    @owner.add_amount(file.owner, file.size)
    @owner_and_name.add_unique((file.owner, file.name))
  }
}

// Someone else's file gets 404, as if it didn't exist.
pub fn State.file_of(self, member: Str, id: Str) -> StoredFile {
  claim succeeds == (@files.row(id)?.owner == member)
  claim if succeeds { @files.row(id) == result }

  file = error.found(@files.get(id))
  if file.owner != member { fail error.not_found() }
  file
}

// Since a name is used only once, an upload whose reply was lost is safe to send again.
pub fn State.check_name_is_free(self, owner: Str, name: Str) {
  if @files.count_by(it => it.owner_and_name, (owner, name)) > 0 {
    fail error.conflict("you already have a file of that name", code: "taken")
  }
}

// Records an upload, given what was read back from each of its homes, in the same order.
pub fn State.add_file(edit self, tx: Tx, id: Str, take file: StoredFile, found: [ReadBack]) {
  require file.owner == tx.user_id and found.size == file.homes.size >= 1
  claim if succeeds { @files.row(id) == file }
  claim if succeeds and (old self).is_valid() { @is_valid() }

  for i, home in file.homes {
    invariant every j in 0..i {
      @copies.row((id, file.homes[j])) is some(stored)
        and stored.size == file.size
        and stored.stage == :kept(file.sha256)
    }

    invariant every other: Text {
      every disk: Text {
        @copies.row((other, disk)) == (old @copies).row((other, disk))
          or (other == id
            and file.homes.has(disk)
            and @copies.row((other, disk))?.disk == (old @copies).row((other, disk))?.disk)
      }
    }

    @keep_copy(id, file, home, found[i])
  }

  if not every i in 0..file.homes.size { is_alone_in_enclosure(@disks, file.homes, i) } {
    fail error.conflict("the disks changed during the upload", code: "disks_changed")
  }

  // These steps keep the proof quick.
  prove every i in 0..file.homes.size {
    every j in 0..i { file.homes[i] != file.homes[j] }
  } by {
    prove is_alone_in_enclosure(@disks, file.homes, i)
  }

  @uploads.remove(id)
  @files.insert(id, file)
}

// Its copies keep their room until they've been erased.
pub fn State.delete_file(edit self, tx: Tx, id: Str) {
  claim if succeeds and (old self).is_valid() { @is_valid() }

  file = @file_of(tx.user_id, id)
  @files.remove(id)
  @scrub.leave_out(id, file)
  for done, home in file.homes {
    invariant every i in 0..done { @copies.row((id, file.homes[i]))?.stage == :outgoing }
    invariant every other: Text {
      every disk: Text {
        @copies.row((other, disk)) == (old @copies).row((other, disk))
          or (other == id
            and @copies.row((other, disk))?.stage == :outgoing
            and @copies.row((other, disk))?.disk == (old @copies).row((other, disk))?.disk)
      }
    }

    @discard_copy(id, home)
  }
}

// Makes an incoming copy a kept one, if what was read back from it is the file.
fn State.keep_copy(edit self, id: Str, file: StoredFile, disk: Str, found: ReadBack) {
  claim if succeeds {
    found.file_id == id
      and found.disk == disk
      and found.size == file.size
      and found.sha256 == file.sha256
  }

  if found.file_id != id or found.disk != disk { panic("the right copy was read back") }
  if found.size != file.size or found.sha256 != file.sha256 {
    fail error.unavailable("a copy read back wrong", code: "mismatch")
  }

  var stored = @copies.get((id, disk)) else panic("a copy is reserved before it's written")
  stored.keep(found)
  @copies.put((id, disk), stored)
}
