// The routes by which operators declare, correct and retire disks.
import json { Json }
import server/http { Created, Reply, Request, Response, Staff }
import server/saved_state
import server/verbs { Verbs }
import ./state { Capacity, Name, State, database }
import ./volumes

pub fn add_routes(edit router: http.Router<Text>) {
  router.read("GET /disks", list)
  router.write("POST /disks", add)
  router.write("PATCH /disks/:name", redeclare)
  router.write("POST /disks/:name/retire", retire)
  router.write("POST /disks/:name/reinstate", reinstate)
}

// No file counts on a retired disk, or is about to, so it can be unplugged.
type Status = active | draining | retired

data DiskView is Json {
  name: Text,
  enclosure: Text,
  capacity: Int,
  used: Int,
  copies: Int,
  status: Status,
  is_online: Bool,
}

fn view(state: State, name: Str, is_online: Bool) -> DiskView {
  claim result.name == name
  claim (result.status is :active) == (state.disks.row(name)?.is_retiring == false)
  claim if state.is_valid() and result.status is not :active {
    (result.status is :retired) == is_safe_to_unplug(state, name)
  }

  disk = state.disks.get(name) else panic("disks are never removed")
  copies = state.count_at(name, :kept)
  is_needed = copies > 0 or state.count_at(name, :incoming) > 0
  status: Status = if not disk.is_retiring {
    :active
  } else if is_needed {
    :draining
  } else {
    :retired
  }

  DiskView {
    name,
    enclosure: disk.enclosure,
    capacity: disk.capacity,
    used: disk.used,
    copies,
    status,
    is_online,
  }
}

spec fn is_safe_to_unplug(state: State, disk: Str) -> Bool {
  every id: Text {
    state.files.row(id)?.homes.has(disk) != true
      and state.copies.row((id, disk))?.stage != :incoming
  }
}

data DiskList is Json { disks: List<DiskView> }

fn list(_: Staff<Text>) -> DiskList {
  // The list goes by the saved records.
  claim any saved_state.Database<State>.state() returned saved {
    every shown in result.disks {
      if saved.is_valid() and shown.status is :retired { is_safe_to_unplug(saved, shown.name) }
    }
  }

  state = database.state()
  DiskList {
    disks: state.disks.all().keys().map(name => view(state, name, volumes.is_online(name))),
  }
}

data NewDisk is Json { name: Name, enclosure: Name, capacity: Capacity }

fn add(operator: Staff<Text>, request: Request, new: NewDisk) -> Response {
  // A disk that has lost its folder must stay offline, so a repeat doesn't make the folder again.
  if not database.state().disks.has(new.name) { volumes.prepare(new.name) }

  database.write(request, operator, (state, _) => {
    state.add_disk(new.name, new.enclosure, new.capacity)
    Created(view(state, new.name, is_online: true)).respond()
  })
}

data Corrections is Json { enclosure: Name? = none, capacity: Capacity? = none }

fn redeclare(
  operator: Staff<Text>,
  request: Request,
  name: Name,
  changes: Corrections,
) -> Response {
  is_online = volumes.is_online(name)
  database.write(request, operator, (state, _) => {
    state.redeclare_disk(name, changes.enclosure, changes.capacity)
    http.json_of(200, view(state, name, is_online))
  })
}

fn retire(operator: Staff<Text>, request: Request, name: Name) -> Response {
  set_retiring(operator, request, name, true)
}

fn reinstate(operator: Staff<Text>, request: Request, name: Name) -> Response {
  set_retiring(operator, request, name, false)
}

fn set_retiring(
  operator: Staff<Text>,
  request: Request,
  name: Name,
  is_retiring: Bool,
) -> Response {
  is_online = volumes.is_online(name)
  database.write(request, operator, (state, _) => {
    state.set_retiring(name, is_retiring)
    http.json_of(200, view(state, name, is_online))
  })
}
