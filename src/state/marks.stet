// The marks on damaged copies, and the protection that a file has left.
part of state

pub type CopyState = good | damaged | offline

// `offline` lists the disks that were found to be so.
pub fn StoredFile.state_at(self, home: Str, offline: [Text]) -> CopyState {
  if @damaged.has(home) { :damaged } else if offline.has(home) { :offline } else { :good }
}

// The order in which to try its copies.
pub fn StoredFile.marked_last(self) -> List<Text> { @homes.sorted_by(home => @damaged.has(home)) }

// The number of enclosures that have a good copy of this file.
pub fn State.protection(self, file: StoredFile, offline: [Text]) -> Size {
  // It never counts a copy that's marked or offline.
  claim result <= file.homes.count(home => not file.damaged.has(home) and not offline.has(home))
  claim (result >= file.homes.size) == @is_fully_protected(file, offline)

  good = file.homes.filter(home => file.state_at(home, offline) is :good)
  placement.protection(@enclosures_of(good))
}

// None of its copies is marked or offline, and no two share an enclosure.
pub spec fn State.is_fully_protected(self, file: StoredFile, offline: [Text]) -> Bool {
  (every home in file.homes { not file.damaged.has(home) and not offline.has(home) })
    and every i in 0..file.homes.size {
      every j in 0..i {
        @disks.row(file.homes[i])?.enclosure != @disks.row(file.homes[j])?.enclosure
      }
    }
}

fn State.is_unmarked(self, id: Str, disk: Str) -> Bool {
  @files.get(id) is some(file) and file.homes.has(disk) and not file.damaged.has(disk)
}

fn State.set_excess(edit self, id: Str, disk: Str, excess: Size) {
  if @copies.get((id, disk))?.excess == excess { return }
  _ = @copies.update((id, disk), stored => stored.set_excess(excess))
}

// It does nothing if the copy has been moved or deleted meanwhile.
pub fn State.mark_damaged(edit self, id: Str, disk: Str, size_found: Size?) {
  claim if (old self).counts_on(id, disk) { @files.row(id)?.damaged.has(disk) == true }

  // A disk is charged once for each new mark, however often the damage is found.
  claim if (old @disks).row(disk) is some(was) {
    @disks.row(disk)?.damage_found
      == was.damage_found + if (old self).is_unmarked(id, disk) { 1 } else { 0 }
  }

  var file = @files.get(id) else return
  if not file.homes.has(disk) { return }
  @set_excess(id, disk, if size_found is some(size) { max(size - file.size, 0) } else { 0 })
  if file.damaged.has(disk) { return }

  file.damaged.push(disk)
  @files.put(id, file)
  _ = @disks.update(disk, stored => { stored.damage_found += 1 })
  @mover_wakeups += 1
}

// Records that a copy has been read through and matched, so its file isn't lost.
pub fn State.clear_mark(edit self, id: Str, disk: Str) {
  var file = @files.get(id) else return
  if not file.damaged.has(disk) { return }

  @set_excess(id, disk, 0)
  file.damaged.retain(home => home != disk)
  if file.fault == :no_good_copy { file.clear_fault() }
  @files.put(id, file)
  @mover_wakeups += 1
}
