// Takes a member's upload: reserves room, writes every copy, reads each back, and records the file.
import error
import io
import sha256
import uuid
import server/http { Created, Reply, Request, Response, SignedIn }
import server/saved_state
import server/slots
import server/verbs { Verbs }
import ./files { FileView }
import ./leftovers
import ./options
import ./state { Reservation, State, StoredFile, database }
import ./strays
import ./surveys
import ./turns { Turn }
import ./volumes { Digest, ReadBack }

const max_file_bytes = 4 << 30

const uploads_at_once = slots.Limit { name: "uploads", max_per_key: 16 }

pub fn add_routes(edit router: http.Router<Text>) {
  limits = http.Options { max_body: max_file_bytes, stream_body: true, time_limit: 2h, cpu: 60s }
  router.with(limits, group => group.write_stream("POST /files", upload))
}

type FileName = Text where 1 <= it.size <= 255
data Naming is http.Query { name: FileName }

fn upload(caller: SignedIn<Text>, edit out: http.Stream, request: Request, naming: Naming) {
  size = declared_size(request)
  id = "{uuid.v4(Random.bytes(16))}"
  response = slots.try_run(uploads_at_once, caller.id, () => {
    leftovers.with_turn(id, turn => store(caller, edit out, request, turn, naming.name, size))
      else panic("nobody else knows a new id")
  })

  out.send(response else fail error.new(429, "you have too many uploads under way"))
}

// Room is reserved before a byte is written, so the size has to be known first.
fn declared_size(request: Request) -> Size {
  if not request.has_body() { return 0 }
  length = request.header("content-length") else fail error.new(411, "send a Content-Length")
  size = length.to_int() else fail error.bad_request("Content-Length isn't a number")
  if not 0 <= size <= max_file_bytes { fail error.new(413, "a file can have up to 4 GiB") }
  size
}

fn store(
  caller: SignedIn<Text>,
  edit out: http.Stream,
  request: Request,
  turn: Turn,
  name: Str,
  size: Size,
) -> Response {
  // An upload is acknowledged only once a change that recorded it has been saved.
  claim if succeeds {
    saved_state.Database<State>.change<FileView> returned _
      and any State.add_file(_, _, added_id, file, _) returned _ {
        added_id == turn.file_id and file.name == name and file.size == size
      }
  }

  // It has as many copies as the operator asked for.
  claim before State.add_file(_, _, _, file, _) {
    any options.current() returned chosen { file.homes.size == chosen.copies }
  }

  id = turn.file_id
  survey = surveys.of_every_disk()
  (wanted, quota) = (options.current().copies, options.current().quota)
  rooms = database.change(caller, (state, tx) => {
    state.check_name_is_free(tx.user_id, name)
    state.admit_upload(id, tx.user_id, size, quota)
    state.reserve_upload(id, size, wanted, survey)
  })

  homes = rooms.map(room => room.disk)
  (digest, found) = write_copies(edit out, request, turn, rooms) catch io.Error(e) {
    fail e.no_effect_error()  // The file isn't on record yet, and its copies will be erased.
  }

  offline = volumes.offline_among(homes)
  added = database.change(caller, (state, tx) => {
    state.check_name_is_free(tx.user_id, name)  // Other uploads may have ended meanwhile.
    file = StoredFile {
      owner: tx.user_id,
      name,
      size,
      sha256: digest,
      uploaded_at: tx.now,
      homes,
      scrubs_before: state.scrub.number,
    }

    state.add_file(tx, id, file, found)
    files.view(state, tx.user_id, id, offline)
  })

  Created(added).respond()
}

// Writes the body to each of these places, and returns its hash and what each copy read back as.
fn write_copies(
  edit out: http.Stream,
  request: Request,
  turn: Turn,
  rooms: [Reservation],
) -> (Digest, List<ReadBack>) {
  claim if succeeds {
    every each in result.1 {
      any volumes.Writer.finish(_) returned read_back { read_back == each }
    }
  }

  var writers = rooms.map(room => volumes.create(turn, room.disk, room.size, room.place))
  var hash = sha256.Sha256.new()
  out.each_chunk(request, chunk => {
    hash.add(chunk)
    for room in rooms { strays.check_room(room.disk) }
    for edit writer in writers { writer.add(chunk) }
  })

  var found = List<ReadBack>()
  for writer in take writers {
    invariant every each in found {
      any volumes.Writer.finish(_) returned read_back { read_back == each }
    }

    found.push(writer.finish())
  }

  (hash.digest(), found)
}
