// The stored data. Only this module can change it, and each of its parts has one subject's records
// and the changes to them.
must only panic explicitly

part state/disks     // what operators declare
part state/files     // adding, finding and deleting a file
part state/quotas    // the uploads that are under way
part state/copies    // reserving room, and giving it back
part state/marks     // damage, and a file's protection
part state/planning  // the planner's input
part state/moves     // moves, repairs and taking strays
part state/scrubs    // a scrub's record, and the schedule
part state/rules     // what every change has to follow

import error
import server/saved_state { Tx }
import server/store
import ./options { Quota }
import ./placement { Candidate }
import ./planner { Cause, Move, Plan, PlanDisk, PlanFile }
import ./stages { Stage, StageKind, StoredCopy }
import ./surveys { Survey }
import ./turns { Turn }
import ./volumes { Digest, Erased, Place, ReadBack, Replaced }

pub const operator_role = 1

pub type State {
  pub readonly files: store.Table<Text, StoredFile, store.InMemory, FileIndexes> = store.Table(),
  pub readonly disks: Disks = store.Table(),
  pub readonly copies: Copies = store.Table(),
  pub readonly uploads: Uploads = store.Table(),
  pub readonly is_paused: Bool = false,
  // This goes up whenever an operator changes what the mover should do.
  pub readonly orders_version: Int = 0,
  // This goes up to wake the mover, and have it plan its repairs again: whenever a read marks a
  // copy or clears its mark, or a stray is taken.
  pub readonly mover_wakeups: Int = 0,
  pub readonly scrub: Scrub = Scrub {},
}

pub State is store.Tables { mover_wakeups as "marks_version" }

pub const database = saved_state.Database<State>.new()

pub State is saved_state.Stored {
  keeps_members = true

  fn rules(before: State, after: State, edit tx: Tx) {
    // A new table won't compile until it's listed here, so that its rules aren't forgotten.
    State {
      files: _,
      disks: _,
      copies: _,
      uploads: _,
      is_paused: _,
      orders_version: _,
      mover_wakeups: _,
      scrub: _,
    } = after

    keep_disk_rules(before, after, edit tx)
    keep_copy_rules(before, after, edit tx)
    keep_file_rules(before, after, edit tx)
    keep_new_home_rules(before, after, edit tx)
    keep_counted_on_rules(before, after, edit tx)

    // Each of those rules looks only at the rows that changed. This says what they add up to.
    if not tx.skips_proof {
      proved require if before.is_valid() { after.is_valid() }
    }
  }
}
