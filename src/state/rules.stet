// The rules that every change to the records has to follow, which `State.rules` applies.
part of state

// ## Disks

fn keep_disk_rules(before: State, after: State, edit tx: Tx) {
  State { disks, copies, is_paused, .. } = after

  is_as_declared = disks.all_changes(before.disks, (_, was, now) => {
    was?.enclosure == now?.enclosure
      and was?.capacity == now?.capacity
      and was?.is_retiring == now?.is_retiring
  })

  is_allowed = tx.role >= operator_role or (is_as_declared and is_paused == before.is_paused)
  kept_allowed = tx.keeps_rule("only an operator can change the disks", is_allowed)
  proved require kept_allowed

  is_listed = disks.all_changes(before.disks, (_, _, now) => now is not none)
  kept_listed = tx.keeps_rule("a disk is never removed", is_listed)
  proved require kept_listed

  adds_up = copies.totals_match(
    before.copies,
    key: stored => stored.disk,
    amount: stored => stored.room(),
    totals: disks,
    totals_before: before.disks,
    total: disk => disk.used,
  )
  kept_adds_up = tx.keeps_rule("a disk's use is the size of its copies", adds_up)
  proved require kept_adds_up
}

// ## Copies

fn keep_copy_rules(before: State, after: State, edit tx: Tx) {
  State { disks, copies, .. } = after

  is_in_order = copies.all_changes(before.copies, ((_, disk), was, now) => match (was, now) {
    (none, some(added)) => added.stage is not :outgoing and added.disk == disk
    (some(removed), none) => removed.stage is :outgoing and removed.spare is :unused
    (some(first), some(then)) =>
      first.disk == then.disk and first.size == then.size and may_become(first.stage, then.stage)
    (none, none) => true
  })

  kept_in_order = tx.keeps_rule("a copy goes through its stages in order", is_in_order)
  proved require kept_in_order

  // Only a stray that's taken is kept without having been incoming.
  is_called_for = copies.all_changes(before.copies, ((id, disk), was, now) => {
    was is not none or not is_kept(now) or stands_in(before, after, id, disk)
  })

  kept_called_for = tx.keeps_rule("a stray replaces only a marked or retiring copy", is_called_for)
  proved require kept_called_for

  is_open = copies.all_changes(before.copies, ((_, disk), was, now) => {
    is_begun = was is none or (was?.spare != :incoming and now?.spare == :incoming)
    not is_begun or disks.get(disk)?.is_retiring == false
  })

  kept_open = tx.keeps_rule("a retiring disk takes no new copy", is_open)
  proved require kept_open
}

fn is_kept(stored: StoredCopy?) -> Bool { stored?.stage is some(:kept(_)) }

// Erasing relies on an outgoing copy staying so, since it goes on after the change that showed it.
fn may_become(was: Stage, now: Stage) -> Bool {
  match was {
    :incoming => true
    :kept(_) => now == was or now is :outgoing
    :outgoing => now is :outgoing
  }
}

// Whether this disk has taken the place of one whose copy of the file was marked or retiring.
fn stands_in(before: State, after: State, id: Str, disk: Str) -> Bool {
  was = before.files.get(id) else return false
  now = after.files.get(id) else return false
  any i in 0..was.homes.size {
    now.homes.get(i) == disk
      and (was.damaged.has(was.homes[i]) or before.disks.get(was.homes[i])?.is_retiring == true)
  }
}

// ## Files

fn keep_file_rules(before: State, after: State, edit tx: Tx) {
  State { files, .. } = after

  is_owners = files.all_changes(before.files, (_, was, now) => match (was, now) {
    (none, some(file)) | (some(file), none) => file.owner == tx.user_id
    _ => was?.owner == now?.owner
  })

  kept_owners = tx.keeps_rule("only its owner adds or deletes a file", is_owners)
  proved require kept_owners

  is_whole = files.all_changes(before.files, (_, was, now) => match (was, now) {
    (some(first), some(then)) => first.homes.size == then.homes.size
      and first.size == then.size
      and first.sha256 == then.sha256
    _ => true
  })

  kept_whole = tx.keeps_rule("a file keeps its contents and its number of copies", is_whole)
  proved require kept_whole

  has_homes =
    files.all_changes(before.files, (_, was, now) => { was is not none or now?.homes.size != 0 })

  kept_homes = tx.keeps_rule("a new file has a copy", has_homes)
  proved require kept_homes
}

// ## A file's new homes

fn keep_new_home_rules(before: State, after: State, edit tx: Tx) {
  State { files, disks, copies, .. } = after

  is_matched = files.all_changes(before.files, (id, was, now) => {
    now is not some(file) or are_new_copies_matched(copies, id, was?.homes else [], file)
  })

  kept_matched = tx.keeps_rule("a new copy has been read back and matched", is_matched)
  proved require kept_matched

  is_apart = files.all_changes(before.files, (_, was, now) => {
    now is not some(file) or are_new_copies_apart(disks, was?.homes else [], file.homes)
  })

  kept_apart = tx.keeps_rule("a new copy has an enclosure to itself", is_apart)
  proved require kept_apart
}

// A move puts its new disk where the old one was in the list of homes.
fn are_new_copies_matched(copies: Copies, id: Str, old_homes: [Text], file: StoredFile) -> Bool {
  every i in 0..file.homes.size {
    old_homes.get(i) == file.homes[i]
      or (copies.get((id, file.homes[i])) is some(stored)
        and stored.size == file.size
        and stored.stage == :kept(file.sha256))
  }
}

fn are_new_copies_apart(disks: Disks, old_homes: [Text], homes: [Text]) -> Bool {
  every i in 0..homes.size {
    old_homes.get(i) == homes[i] or is_alone_in_enclosure(disks, homes, i)
  }
}

// ## The copies that files count on

fn keep_counted_on_rules(before: State, after: State, edit tx: Tx) {
  State { files, copies, .. } = after

  is_unneeded = copies.all_changes(before.copies, ((id, disk), was, now) => {
    not is_kept(was) or is_kept(now) or not after.counts_on(id, disk)
  })

  kept_unneeded = tx.keeps_rule("a copy stays while its file counts on it", is_unneeded)
  proved require kept_unneeded

  // Nothing sweeps a kept copy, so one without a file would hold its room for ever. It could come
  // of a change to either table.
  is_needed = copies.all_changes(before.copies, ((id, disk), was, now) => {
    not is_kept(now) or is_kept(was) or after.counts_on(id, disk)
  })
    and files.all_changes(before.files, (id, was, _) => {
      was is not some(file) or file.homes.all(home => {
        not is_kept(copies.get((id, home))) or after.counts_on(id, home)
      })
    })

  kept_needed = tx.keeps_rule("a copy is kept only while its file counts on it", is_needed)
  proved require kept_needed
}

// ## What the rules add up to

// What's true of all of the records, from a new server's first start on.
pub spec fn State.is_valid(self) -> Bool {
  (every id: Text {
    if @files.row(id) is some(file) { has_its_copies(@copies, id, file) }
  })
    and every id: Text {
      every disk: Text {
        if @copies.row((id, disk)) is some(stored) {
          stored.disk == disk
            and (stored.stage is not :kept(_) or @files.row(id)?.homes.has(disk) == true)
        }
      }
    }
}

// It has at least one home, and each is a different disk with a kept copy of its size and hash.
spec fn has_its_copies(copies: Copies, id: Str, file: StoredFile) -> Bool {
  not file.homes.is_empty() and file.homes.all_distinct(home => home) and every home in file.homes {
    copies.row((id, home)) is some(stored)
      and stored.size == file.size
      and stored.stage == :kept(file.sha256)
  }
}

pub proof fn new_state_is_valid() { claim State {}.is_valid() }
