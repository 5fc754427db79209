// The routes by which operators see what's left to move, what can't be and what's at risk, and
// pause the mover.
import json { Json }
import server/http { Request, Staff }
import server/members { Members }
import server/verbs { Verbs }
import ./files { CopyView }
import ./options
import ./planner { BatchLimits, Cause, Move, Obstacle, Plan }
import ./state { Fault, State, database }
import ./surveys

pub fn add_routes(edit router: http.Router<Text>) {
  // These look at every file.
  router.with(http.Options { time_limit: 5m, memory: 4 << 30 }, group => {
    group.read("GET /plan", show)
    group.read("GET /risks", show_risks)
  })

  router.write(
    "POST /plan/pause",
    (by: Staff<Text>, request: Request) => set_paused(by, request, true),
  )
  router.write(
    "POST /plan/resume",
    (by: Staff<Text>, request: Request) => set_paused(by, request, false),
  )
}

fn set_paused(operator: Staff<Text>, request: Request, is_paused: Bool) -> http.Response {
  database.write(request, operator, (state, _) => {
    state.set_paused(is_paused)
    http.empty(204)
  })
}

// `fault` is why the last try at moving this file failed, unless that was another disk's doing.
data MoveView {
  batch: Int,
  file: Text,
  size: Int,
  from: Text,
  to: Text,
  cause: Cause,
  fault: Fault?,
}

spec fn MoveView.shows(self, move: Move) -> Bool {
  @file == move.file_id and @from == move.from and @to == move.to
}

data StuckView {
  file: Text,
  name: Text,
  owner: Text,
  size: Int,
  disk: Text,
  cause: Cause,
  obstacle: Obstacle,
}

// The counts are of the whole plan, and each list is the part of it that was asked for.
data PlanView is Json {
  is_paused: Bool,
  move_count: Int,
  batch_count: Int,
  bytes_to_move: Int,
  failing_count: Int,
  stuck_count: Int,
  moves: List<MoveView>,
  failing: List<MoveView>,
  stuck: List<StuckView>,
}

type PageSize = Int where 1 <= it <= 10_000
data Window is http.Query { offset: Size = 0, limit: PageSize = 100 }

fn Window.of<T>(self, items: [T]) -> [T] { items[min(@offset, items.size)..].first_items(@limit) }

// Whether the item at this position is asked for.
spec fn Window.has(self, at: Int) -> Bool { @offset <= at < @offset + @limit }

// The plan is worked out from the records at each request, so it's never out of date.
fn show(_: Staff<Text>, request: Request, window: Window) -> PlanView {
  survey = surveys.of_every_disk()
  (limits, people) = (options.current().batch, database.members())
  database.read(request, state => view(state, people, state.plan(survey), limits, window))
}

fn view(
  state: State,
  people: Members,
  plan: Plan,
  limits: BatchLimits,
  window: Window,
) -> PlanView {
  // The plan that's shown leaves out no file that has to move, and nor does its report.
  proved require state.is_covered_by(plan)
  claim result.move_count == plan.moves.size and result.stuck_count == plan.stuck.size
  claim every at, move in plan.moves {
    not window.has(at)
      or (result.moves.get(at - window.offset) is some(shown) and shown.shows(move))
  }

  claim every at, report in plan.stuck {
    not window.has(at) or result.stuck.get(at - window.offset)?.file == report.file_id
  }

  moves = in_batches(state, plan, limits)
  failing = moves.filter(move => move.fault is not none)
  stuck = window.of(plan.stuck).map(each => {
    file = state.files.get(each.file_id) else panic("the plan is of these files")
    StuckView {
      file: each.file_id,
      name: file.name,
      owner: name_of(people, file.owner),
      size: file.size,
      disk: each.disk,
      cause: each.cause,
      obstacle: each.obstacle,
    }
  })

  PlanView {
    is_paused: state.is_paused,
    move_count: moves.size,
    batch_count: moves.last()?.batch else 0,
    bytes_to_move: moves.sum(move => move.size),
    failing_count: failing.size,
    stuck_count: plan.stuck.size,
    moves: copy window.of(moves),
    failing: copy window.of(failing),
    stuck,
  }
}

fn in_batches(state: State, plan: Plan, limits: BatchLimits) -> List<MoveView> {
  claim result.size == plan.moves.size and every at, shown in result { shown.shows(plan.moves[at]) }

  var views = List<MoveView>(), batch = 0
  while views.size < plan.moves.size {
    rest = plan.moves[views.size..]
    batch += 1
    for move in rest[..planner.batch_size(rest, limits)] {
      views.push(MoveView {
        batch,
        file: move.file_id,
        size: move.size,
        from: move.from,
        to: move.to,
        cause: move.cause,
        fault: state.files.get(move.file_id)?.fault_toward(move.to),
      })
    }
  }

  views
}

fn name_of(people: Members, member: Str) -> Text {
  people.get(member)?.name else panic("members are never removed")
}

// ## Files at risk

data RiskView {
  file: Text,
  name: Text,
  owner: Text,
  size: Int,
  protection: Int,
  copies: List<CopyView>,
}

// The counts are of all of the files at risk, and the list is the part that was asked for.
data RiskList is Json { count: Int, unreadable_count: Int, files: List<RiskView> }

fn show_risks(_: Staff<Text>, request: Request, window: Window) -> RiskList {
  (offline, people) = (surveys.offline_disks(), database.members())
  database.read(request, state => list_risks(state, people, offline, window))
}

fn list_risks(state: State, people: Members, offline: [Text], window: Window) -> RiskList {
  risks = risks_in(state, offline)
  RiskList {
    count: risks.size,
    unreadable_count: risks.count(risk => risk.protection == 0),
    files: window.of(risks).map(risk => {
      file = state.files.get(risk.file_id) else panic("the risks are of these files")
      shown = files.view(state, file.owner, risk.file_id, offline)
      RiskView {
        file: risk.file_id,
        name: file.name,
        owner: name_of(people, file.owner),
        size: file.size,
        protection: shown.protection,
        copies: shown.copies,
      }
    }),
  }
}

data Risk { protection: Size, file_id: Text }

// The files whose protection is below their number of copies, lowest first and then by id.
fn risks_in(state: State, offline: [Text]) -> List<Risk> {
  claim every id: Text {
    if falls_short(state, id, offline) {
      any risk in result { risk.file_id == id }
    }
  }

  claim every risk in result { falls_short(state, risk.file_id, offline) }

  ids = state.files.all().keys()
  var risks = List<Risk>()
  for done, file_id in ids {
    invariant every i in 0..done {
      if falls_short(state, ids[i], offline) {
        any risk in risks { risk.file_id == ids[i] }
      }
    }

    invariant every risk in risks { falls_short(state, risk.file_id, offline) }

    file = state.files.get(file_id) else panic("the walk has just found it")
    protection = state.protection(file, offline)
    if protection < file.homes.size { risks.push(Risk { protection, file_id }) }
  }

  risks.sort_by(risk => risk.protection)  // It's stable, and the rows come in order of id.
  risks
}

spec fn falls_short(state: State, id: Str, offline: [Text]) -> Bool {
  state.files.row(id) is some(file) and not state.is_fully_protected(file, offline)
}
