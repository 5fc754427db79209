// The routes by which operators declare, correct and retire disks.
import json { Json }
import server/http { Request, Response, Staff }
import server/saved_state
import server/verbs { Verbs }
import ./readers { Readers }
import ./state { Capacity, Name, State, database }
import ./strays { Census, Tally }
import ./surveys
import ./volumes

pub fn add_routes(edit router: http.Router<Text>) {
  router.read("GET /disks", list)
  router.write("POST /disks", add)
  router.write("PATCH /disks/:name", redeclare)
  router.write("POST /disks/:name/retire", retire)
  router.write("POST /disks/:name/reinstate", reinstate)
}

// No file or download counts on a retired disk, or is about to, and it has no known stray. So it
// can be unplugged.
type Status = active | draining | retired

data DiskView is Json {
  name: Text,
  enclosure: Text,
  capacity: Int,
  used: Int,
  copies: Int,
  strays: Int,
  stray_bytes: Int,
  damage_found: Int,
  status: Status,
  is_online: Bool,
}

fn view(state: State, name: Str, census: Census, is_being_read: Bool) -> DiskView {
  claim result.name == name
  claim (result.status is :active) == (state.disks.row(name)?.is_retiring == false)
  claim if state.is_valid() and result.status is not :active {
    (result.status is :retired)
      == (is_safe_to_unplug(state, name) and not is_being_read and has_no_stray(census))
  }

  disk = state.disks.get(name) else panic("disks are never removed")
  copies = state.count_at(name, :kept)
  is_needed = copies > 0 or state.count_at(name, :incoming) > 0 or is_being_read
  known = census.strays else Tally {}
  may_have_strays = match census.presence {
    :online(_) => census.strays is none or known.count > 0
    :absent => false
    :unreachable => true
  }

  status: Status = if not disk.is_retiring {
    :active
  } else if is_needed or may_have_strays {
    :draining
  } else {
    :retired
  }

  DiskView {
    name,
    enclosure: disk.enclosure,
    capacity: disk.capacity,
    used: disk.used,
    copies,
    strays: known.count,
    stray_bytes: known.bytes,
    damage_found: disk.damage_found,
    status,
    is_online: census.presence.is_online(),
  }
}

spec fn is_safe_to_unplug(state: State, disk: Str) -> Bool {
  every id: Text {
    state.files.row(id)?.homes.has(disk) != true
      and state.copies.row((id, disk))?.stage != :incoming
      and state.copies.row((id, disk))?.spare != :incoming
  }
}

spec fn has_no_stray(census: Census) -> Bool {
  census.presence is :absent or (census.presence is :online(_) and census.strays?.count == 0)
}

fn show(names: [Text]) -> List<DiskView> {
  claim if succeeds { result.size == names.size }

  // It goes by the saved records.
  claim if succeeds {
    any saved_state.Database<State>.state() returned saved {
      every shown in result {
        if saved.is_valid() and shown.status is :retired { is_safe_to_unplug(saved, shown.name) }
      }
    }
  }

  // It goes by a look at that same disk.
  claim before view(_, name, census, _) {
    any strays.look_at(seen) returned found { seen == name and found == census }
  }

  // The downloads are looked at after the records. One that begins later checks the records once
  // it's counted, so it can't open a copy that had been given up by then.
  claim before view(_, name, _, is_being_read) {
    last Readers.is_reading_from(name) returned is_being_read
  }

  claim before saved_state.Database<State>.state { Readers.is_reading_from never called }

  state = database.state()

  // A drained disk is called retired if it has no strays, so that has to be up to date.
  censuses = names.map(name => strays.look_at(name, recount_if_none: is_drained(state, name)))
  var views = List<DiskView>()
  for i, name in names {
    invariant every shown in views {
      if state.is_valid() and shown.status is :retired { is_safe_to_unplug(state, shown.name) }
    }

    views.push(view(state, name, censuses[i], Readers.is_reading_from(name)))
  }

  views
}

fn is_drained(state: State, name: Str) -> Bool {
  state.disks.get(name)?.is_retiring == true and state.count_at(name, :kept) == 0
}

// Adds the disk, as it is now, to the reply to a change. The change can't do that itself, since it
// can't look at the downloads, and a repeat of the request would be sent an old status.
fn with_disk(saved: Response, name: Str) -> Response {
  // To fail after a change would send 500, and say that it's not known whether that was made.
  reply = http.json_of(saved.status, show([name])[0]) catch _ {
    http.json(503, `{"error":"not_shown","message":"it was done, but the disk can't be shown now"}`)
  }

  if saved.is_repeat { reply.as_repeat() } else { reply }
}

data DiskList is Json { disks: List<DiskView> }

fn list(_: Staff<Text>) -> DiskList {
  // The list goes by the saved records.
  claim if succeeds {
    any saved_state.Database<State>.state() returned saved {
      every shown in result.disks {
        if saved.is_valid() and shown.status is :retired { is_safe_to_unplug(saved, shown.name) }
      }
    }
  }

  DiskList { disks: show(database.state().disk_names()) }
}

data NewDisk is Json { name: Name, enclosure: Name, capacity: Capacity }

fn add(operator: Staff<Text>, request: Request, new: NewDisk) -> Response {
  // A disk that has lost its folder must stay offline, so a repeat doesn't make the folder again.
  if not database.state().disks.has(new.name) { volumes.prepare(new.name) }

  saved = database.write(request, operator, (state, _) => {
    state.add_disk(new.name, new.enclosure, new.capacity)
    http.empty(201)
  })

  with_disk(saved, new.name)
}

data Corrections is Json { enclosure: Name? = none, capacity: Capacity? = none }

fn redeclare(
  operator: Staff<Text>,
  request: Request,
  name: Name,
  changes: Corrections,
) -> Response {
  survey = surveys.of_every_disk()
  saved = database.write(request, operator, (state, _) => {
    state.redeclare_disk(name, changes.enclosure, changes.capacity, survey)
    http.empty(200)
  })

  with_disk(saved, name)
}

fn retire(operator: Staff<Text>, request: Request, name: Name) -> Response {
  set_retiring(operator, request, name, true)
}

fn reinstate(operator: Staff<Text>, request: Request, name: Name) -> Response {
  set_retiring(operator, request, name, false)
}

fn set_retiring(
  operator: Staff<Text>,
  request: Request,
  name: Name,
  is_retiring: Bool,
) -> Response {
  saved = database.write(request, operator, (state, _) => {
    state.set_retiring(name, is_retiring)
    http.empty(200)
  })

  with_disk(saved, name)
}
