// Proves that asking for a file by its id tells a member nothing about anyone else's files, not
// even whether one exists. Nothing calls this code.
import error
import ./files { FileView }
import ./state { State, StoredFile }

type Outcome<T> = replied(T) | refused(error.Error)

// What GET /files/:id answers.
fn shown(state: State, member: Str, id: Str, offline: [Text]) -> Outcome<FileView> {
  :replied(files.view(state, member, id, offline) catch refusal { return :refused(refusal) })
}

// What a download or a deletion goes by.
fn found(state: State, member: Str, id: Str) -> Outcome<StoredFile> {
  :replied(state.file_of(member, id) catch refusal { return :refused(refusal) })
}

spec fn own_file(state: State, member: Str, id: Str) -> StoredFile? {
  if state.files.row(id)?.owner == member { state.files.row(id) } else { none }
}

// Two states may differ in any way, as long as they agree on the member's own file of this id, if
// there is one, and on which enclosure each disk is in.
spec fn look_alike(a: State, b: State, member: Str, id: Str) -> Bool {
  own_file(a, member, id) == own_file(b, member, id)
    and every disk: Text { a.disks.row(disk)?.enclosure == b.disks.row(disk)?.enclosure }
}

pub fn hides_others_files(
  a: State,
  b: State,
  member: Str,
  id: Str,
  offline: [Text],
) -> ProofOnly<Bool> fails nothing {
  claim result

  from_a = (found(a, member, id), shown(a, member, id, offline))
  from_b = (found(b, member, id), shown(b, member, id, offline))
  proof_only(not look_alike(a, b, member, id) or identical(from_a, from_b))
}
