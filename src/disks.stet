// The routes by which operators declare disks and look at them.
import json { Json }
import server/http { Created, Reply, Request, Response, Staff }
import server/verbs { Verbs }
import ./state { Capacity, Name, database }
import ./volumes

pub fn add_routes(edit router: http.Router<Text>) {
  router.read("GET /disks", list)
  router.write("POST /disks", add)
}

data DiskView is Json { name: Text, enclosure: Text, capacity: Int, used: Int, is_online: Bool }
data DiskList is Json { disks: List<DiskView> }

fn list(_: Staff<Text>) -> DiskList {
  var disks = List<DiskView>()
  for (name, disk) in database.state().disks.all().to_list() {
    is_online = volumes.is_online(name)
    disks.push(DiskView {
      name,
      enclosure: disk.enclosure,
      capacity: disk.capacity,
      used: disk.used,
      is_online,
    })
  }

  DiskList { disks }
}

data NewDisk is Json { name: Name, enclosure: Name, capacity: Capacity }

fn add(operator: Staff<Text>, request: Request, new: NewDisk) -> Response {
  // A disk that has lost its folder must stay offline, so a repeat doesn't make the folder again.
  if not database.state().disks.has(new.name) { volumes.prepare(new.name) }

  database.write(request, operator, (state, _) => {
    state.add_disk(new.name, new.enclosure, new.capacity)
    Created(new).respond()
  })
}
