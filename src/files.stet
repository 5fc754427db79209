// The routes by which members list, download and delete their files.
import codec
import error
import io
import json { Json }
import tasks
import server/http { Request, Response, SignedIn }
import server/verbs { Verbs }
import ./damage { Inspection }
import ./readers { Readers }
import ./state { CopyState, State, StoredFile, database }
import ./surveys
import ./volumes
import ./leftovers
import ./placement

pub fn add_routes(edit router: http.Router<Text>) {
  router.read("GET /files", list)
  router.read("GET /files/:id", show)
  router.write("DELETE /files/:id", delete)

  // A download holds up the erasing of its copy, so it mustn't last forever. It may hash every
  // copy before it sends a byte.
  router.with(
    http.Options { time_limit: 2h, cpu: 60s },
    group => group.stream("GET /files/:id/content", download),
  )
}

pub data CopyView { disk: Text, enclosure: Text, state: CopyState }

// No other module can make one, so none works out a protection of its own.
pub type FileView {
  id: Text,
  name: Text,
  size: Int,
  sha256: Text,
  uploaded_at: Moment,
  pub readonly copies: List<CopyView>,
  pub readonly protection: Int,
}

pub FileView is Json

// It looks the file up itself, so that what it shows is what's on record.
pub fn view(state: State, member: Str, id: Str, offline: [Text]) -> FileView {
  claim succeeds == (state.files.row(id)?.owner == member)
  claim if succeeds {
    result.id == id and shows_its_protection(state, result, offline)
  }

  file = state.file_of(member, id)
  describe(id, file, state.enclosures_of(file.homes), state.protection(file, offline), offline)
}

// It isn't given the State, so it has nothing of anyone else's to give away.
fn describe(
  id: Str,
  file: StoredFile,
  enclosures: [Text],
  protection: Size,
  offline: [Text],
) -> FileView {
  require enclosures.size == file.homes.size

  copies = List.filled_by(file.homes.size, i => CopyView {
    disk: file.homes[i],
    enclosure: enclosures[i],
    state: file.state_at(file.homes[i], offline),
  })

  FileView {
    id,
    name: file.name,
    size: file.size,
    sha256: codec.hex(file.sha256),
    uploaded_at: file.uploaded_at,
    protection,
    copies: copies.sorted_by(each => each.disk[..]),
  }
}

// The number that a member sees is how many enclosures, as they're declared now, have to fail to
// take all of the file's copies with them, apart from those that are marked or offline already.
spec fn shows_its_protection(state: State, shown: FileView, offline: [Text]) -> Bool {
  state.files.row(shown.id) is some(file)
    and placement.is_failures_to_lose(
      shown.protection,
      file.homes
        .filter(home => not file.damaged.has(home) and not offline.has(home))
        .map(home => state.disks.row(home)?.enclosure else ""),
    )
}

type PageSize = Int where 1 <= it <= 1_000
data Wanted is http.Query { from: Text = "", limit: PageSize = 100 }

data FileList { files: List<FileView>, next: Text? }
FileList is Json { writes_null = true }

fn list(caller: SignedIn<Text>, request: Request, wanted: Wanted) -> FileList {
  claim before page_of(_, member, _, _) { member == caller.id }

  offline = surveys.offline_disks()
  database.read(request, state => page_of(state, caller.id, wanted, offline))
}

fn page_of(state: State, member: Str, wanted: Wanted, offline: [Text]) -> FileList {
  claim if succeeds {
    every shown in result.files {
      state.files.row(shown.id)?.owner == member and shows_its_protection(state, shown, offline)
    }
  }

  rows = state.files.all_by(it => it.owner_and_name).under(member)
  page = rows.page(wanted.from, wanted.limit, (id, _) => copy id)
  var files = List<FileView>()
  for id in page.items { files.push(view(state, member, id, offline)) }
  FileList { files, next: page.next }
}

fn show(caller: SignedIn<Text>, id: Str) -> FileView {
  claim before view(_, member, asked, _) { member == caller.id and asked == id }

  state = database.state()
  view(state, caller.id, id, volumes.offline_among(state.file_of(caller.id, id).homes))
}

fn download(caller: SignedIn<Text>, edit out: http.Stream, request: Request, id: Str) {
  // It opens only a copy of the caller's own file, and only once the download has been counted.
  claim before volumes.open_copy(disk, opened_id, _) {
    opened_id == id
      and last Readers.begin(disk, id) returned _
      and last State.file_of(_, caller.id, id) returned file
      and file.homes.has(disk)
  }

  // It looks the file up again once it's counted, since the copy may have been given up meanwhile.
  claim before volumes.open_copy {
    after Readers.begin returned _ { State.file_of returned _ }
  }

  claim never uses files except [
    volumes.look_for,
    volumes.size_of,
    volumes.fails_in_place,
    volumes.open_copy,
    volumes.read_checked,
    http.Stream.send_file,
  ]

  // A copy is checked against its own file's hash, and is sent unchecked only in part.
  claim before volumes.read_checked(_, expected, _) {
    any State.file_of(_, _, asked) returned file { asked == id and expected == file.sha256 }
  }

  claim before http.Stream.send_file { last wants_whole returned false }

  // Nor is a marked copy ever sent unchecked.
  claim before http.Stream.send_file {
    last damage.inspect(_, _) returned some(inspection) and not inspection.was_marked
  }

  var tried = List<Text>()
  loop {
    file = database.state().file_of(caller.id, id)
    version = http.Version { tag: codec.hex(file.sha256), size: file.size }
    is_whole = wants_whole(request, version)
    order = file.marked_last()
    disk = order.first_where(home => not tried.has(home)) else fail unreadable()
    inspection = damage.inspect(id, disk) else continue
    if inspection.was_marked and not is_whole { fail unreadable() }

    // A copy that's still kept once the reading has begun can't be erased until it ends.
    _reading = Readers.begin(disk, id)
    if not database.state().file_of(caller.id, id).homes.has(disk) { continue }

    tried.push(disk)
    opened = open_to_send(inspection, file, is_whole) catch failure {
      report(inspection, failure)
      if tasks.is_canceled() { fail failure }
      volumes.fail_if_own(failure)
      continue
    }

    head = http.download(file.name, []).header("etag", version.etag())
    if not is_whole {
      return send_part(edit out, request, inspection, file, opened, head)
    }

    // The copy may decay while it's being sent. The last byte is held back until this check ends.
    return out.send_with(head.header("accept-ranges", "bytes"), to => {
      to.set_length(file.size)
      volumes.read_checked(opened, file.sha256, chunk => to.add(chunk)) catch io.Error(failure) {
        report(inspection, failure)
        fail unreadable()
      }
    })
  }
}

fn unreadable() -> error.Error { error.unavailable("no copy can be read", code: "unreadable") }

// A download goes on even if its mark can't be saved, which is logged.
fn report(inspection: Inspection, failure: io.Error) {
  _ = inspection.report(failure) catch _ { false }
}

// A range that fails may be the fault of the copy or of the client, and only a read can tell which.
fn send_part(
  edit out: http.Stream,
  request: Request,
  inspection: Inspection,
  file: StoredFile,
  opened: io.File,
  head: Response,
) {
  out.send_file(request, opened, head) catch failure {
    if failure.status >= 500 and not tasks.is_canceled() {
      _ = damage.examine(inspection, file) catch _ { none }
    }

    fail failure
  }
}

// Whether the reply has all of the file. So does the reply to a range that can't be honored.
fn wants_whole(request: Request, version: http.Version) -> Bool {
  request.method != "HEAD" and request.check_preconditions(version) is :full
}

// A copy that's to be sent whole is checked first, while another can still be sent in its place.
fn open_to_send(inspection: Inspection, file: StoredFile, is_whole: Bool) -> io.File {
  opened = volumes.open_copy(inspection.disk, inspection.file_id, file.size)
  if is_whole { inspection.read_through(opened, file.sha256) }
  opened
}

fn delete(caller: SignedIn<Text>, request: Request, id: Str) -> Response {
  response = database.write(request, caller, (state, tx) => {
    state.delete_file(tx, id)
    http.empty(204)
  })

  _ = leftovers.clear_if_idle(id)
  response
}
