// What the planner is told of the records, and what its plan then says of them.
part of state

pub fn State.plan(self, survey: Survey) -> Plan {
  claim @is_covered_by(result)
  claim every move in result.moves { @disks.row(move.to)?.is_retiring == false }

  disks = @disks.all().to_list().map(((name, disk)) => PlanDisk {
    name,
    enclosure: disk.enclosure,
    capacity: disk.capacity,
    is_retiring: disk.is_retiring,
    is_usable: survey.is_usable(name),
    unrecorded: survey.unrecorded_on(name) else 0,
  })

  files = @files.all().map(row => plan_file(row.key(), row.value()))
  prove every id: Text {
    if @files.row(id) is some(file) { files.has(plan_file(id, file)) }
  }

  prove every name: Text {
    if @disks.row(name)?.is_retiring == true { planner.is_retiring(disks, name) }
  }

  planner.plan(disks, files)
}

fn plan_file(id: Str, file: StoredFile) -> PlanFile {
  PlanFile { id, size: file.size, homes: file.homes, damaged: file.damaged, misses: file.misses }
}

// Each copy that's marked or on a retiring disk has a move, or its file is reported.
pub spec fn State.is_covered_by(self, plan: Plan) -> Bool {
  every id: Text {
    if @files.row(id) is some(file) {
      every home in file.homes {
        (@disks.row(home)?.is_retiring != true and not file.damaged.has(home))
          or plan.moves_or_reports(id, home)
      }
    }
  }
}
