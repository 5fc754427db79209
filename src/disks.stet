// The routes by which operators declare disks.
import json { Json }
import server/http { Created, Reply, Request, Response, Staff }
import server/verbs { Verbs }
import ./state { Capacity, Name, database }

pub fn add_routes(edit router: http.Router<Text>) { router.write("POST /disks", add) }

data NewDisk is Json { name: Name, enclosure: Name, capacity: Capacity }

fn add(operator: Staff<Text>, request: Request, new: NewDisk) -> Response {
  database.write(request, operator, (state, _) => {
    state.add_disk(new.name, new.enclosure, new.capacity)
    Created(new).respond()
  })
}
