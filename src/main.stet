// A file store that spreads copies across disks in separate enclosures, and moves them when a disk
// is added or retired. NOTES.md lists the rules that must always hold.

import cores
import settings
import system
import server/auth
import server/config
import server/http
import server/members
import server/saved_state
import ./accounts
import ./damage
import ./disks
import ./files
import ./leftovers
import ./mover
import ./options
import ./privacy
import ./reports
import ./scrubs
import ./stages { StoredCopy }
import ./state { Reservation, State, database, operator_role }
import ./turns
import ./uploads
import ./volumes

// The claims on these two say when a copy or a stray may be erased or overwritten, and
// there's no other way to.
claim never uses volumes.erase except [leftovers.clear, mover.make_move]
claim never uses volumes.replace except [mover.make_move]

// Apart from the store's own files and a new disk's folder, only these change what's on a disk.
// Each needs the file's turn.
claim never uses files except [
  files.read,
  saved_state.Store,
  saved_state.Database.open,
  saved_state.Database.attend,
  volumes.prepare,
  volumes.create,
  volumes.Writer.add,
  volumes.Writer.finish,
  volumes.replace,
  volumes.erase,
]

// A copy is begun only in room that a change in the same turn has saved for it: for that file, on
// that disk, of that size and in that place.
claim before volumes.create(turn, disk, size, place) inside turns.try_take {
  (any saved_state.Database<State>.change<List<Reservation>>(_, _) returned rooms {
    any room in rooms {
      room.file_id == turn.file_id
        and room.disk == disk
        and room.size == size
        and room.place == place
    }
  })
    or any saved_state.Database<State>.change<Reservation?>(_, _) returned some(room) {
      room.file_id == turn.file_id
        and room.disk == disk
        and room.size == size
        and room.place == place
    }
}

// Nothing is written once the turn has given that room up.
claim never uses StoredCopy.abandon except [State.discard_incoming]
claim never uses StoredCopy.abandon_spare except [State.discard_incoming]
claim before volumes.create inside turns.try_take { State.discard_incoming never called }
claim before volumes.Writer.add inside turns.try_take { State.discard_incoming never called }

// A copy is kept only on the evidence of a writer that this turn has synced and read back. A
// stray's writer is one that has added nothing.
claim never uses StoredCopy.keep except [State.keep_copy]

claim before State.keep_copy(_, _, _, _, found) inside turns.try_take {
  any volumes.Writer.finish(_) returned read_back { read_back == found }
}

// Only a download, a move and a check for damage open a stored copy.
claim never uses volumes.open_copy except [files.download, damage.examine, volumes.copy_between]

// Every reply gets a disk's status from `show`, whose claims say what that goes by.
claim never uses disks.view except [disks.show]

fn add_routes(edit router: http.Router<Text>) {
  accounts.add_routes(edit router)
  disks.add_routes(edit router)
  files.add_routes(edit router)
  reports.add_routes(edit router)
  scrubs.add_routes(edit router)
  uploads.add_routes(edit router)
  router.background(() => damage.keep_recording())
  router.background(() => leftovers.keep_sweeping())
  router.background(() => mover.keep_moving())
  router.background(() => scrubs.keep_scrubbing())
  router.health("/healthz", () => true)
}

fn sign_in(request: http.SignInRequest) -> auth.SignIn<Text> {
  members.identify_caller(request, database.members())
}

fn main() {
  system.private_file_modes()  // so that this machine's other users can't read what it saves
  host = settings.host("HOST") else "127.0.0.1"
  port = settings.port("PORT") else 8080
  chosen = options.from_settings()
  http_config = http.Config {
    max_body: 65_536,
    calls_per_tenant: 64,  // Otherwise one member's slow downloads could hold every connection.
    staff_role: operator_role,
    logged_params: ["id", "name"],
  }

  // Check the settings first, since opening the data may upgrade it, and that can't be undone.
  http_config.validate(host)
  with settings.Given = settings.give(chosen),
      saved_state.Store = database.open(),
      damage.Findings = damage.new_queue() {
    members.add_admin_from_env("OPERATOR_NAME", "OPERATOR_PASSWORD", database, operator_role)
    cores.each(config.core_count(port), _ => {
      http.serve(
        host,
        port,
        http_config,
        sign_in,
        http.coded_errors,
        add_routes,
        store: database.upkeep(),
      )
    })
  }
}
