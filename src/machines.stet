// The routes by which an administrator enrolls, inspects and retires machines.
import error
import format
import json { Json }
import server/http { Created, Reply, Request, Response }
import server/verbs { Verbs }
import ./access { Admin }
import ./availability { Condition }
import ./hardware { Hardware }
import ./paging { Wanted }
import ./pattern { Span }
import ./presence { Viewpoint }
import ./state { database, Machine, Name, State }
import ./week { one_week }

pub fn add_routes(edit router: http.Router<Text>) {
  router.write("POST /machines", enroll)
  router.read("GET /machines", list)
  router.read("GET /machines/:name", show)
  router.write("PUT /machines/:name/hardware", set_hardware)
  router.write("DELETE /machines/:name", retire)
}

data NewMachine is Json { name: Name, room: Name, hardware: Hardware }

data MachineView {
  name: Text,
  room: Text,
  hardware: Hardware,
  condition: Condition,
  last_seen: Moment?,
  job: Text?,
}

MachineView is Json

data MachineDetails {
  machine: format.Flat<MachineView>,
  uptime_percent: Int,
  quiet_stretches: List<Span>,  // those expected in the next seven days
}

MachineDetails is Json

data MachinePage { machines: List<MachineView>, next: Text? }
MachinePage is Json { writes_null = true }

fn view(state: State, name: Str, machine: Machine, viewpoint: Viewpoint) -> MachineView {
  MachineView {
    name,
    room: machine.room,
    hardware: machine.hardware,
    condition: availability.condition(state, machine, viewpoint),
    last_seen: machine.presence?.last_seen,
    job: state.job_on(name).map(((id, _)) => copy id),
  }
}

fn enroll(admin: Admin, request: Request, new: NewMachine) -> Response {
  database.write(request, admin, (state, _) => {
    if state.machines.has(new.name) { fail error.conflict(code: "name_taken") }
    if not state.rooms.has(new.room) {
      fail error.conflict("Set that room's timetable first.", code: "unknown_room")
    }

    state.machines.insert(new.name, Machine { room: new.room, hardware: new.hardware })
    access.issue_key(edit state, :machine, new.name, Created(new).respond())
  })
}

fn list(_: Admin, request: Request, wanted: Wanted) -> MachinePage {
  viewpoint = availability.viewpoint_at(Clock.now())
  database.read(request, state => {
    rows = state.machines.all()
    page = rows.page(
      wanted.from,
      wanted.limit,
      (name, machine) => some(view(state, name, machine, viewpoint)),
    )
    MachinePage { machines: page.items, next: page.next }
  })
}

fn show(_: Admin, request: Request, name: Name) -> MachineDetails {
  viewpoint = availability.viewpoint_at(Clock.now())
  database.read(request, state => {
    machine = error.found(state.machines.get(name))
    outlook = availability.outlook(state, name)
    next_week = Span { start: viewpoint.now, end: viewpoint.now + one_week }
    MachineDetails {
      machine: format.Flat(view(state, name, machine, viewpoint)),
      uptime_percent: outlook.uptime,
      quiet_stretches: outlook.schedule.stretches_in(next_week),
    }
  })
}

fn set_hardware(admin: Admin, request: Request, name: Name, sent: Hardware) -> Response {
  database.write(request, admin, (state, _) => {
    is_found = state.machines.update(name, machine => { machine.hardware = sent })
    if not is_found { fail error.not_found() }
    http.json_of(200, sent)
  })
}

fn retire(admin: Admin, request: Request, name: Name) -> Response {
  database.write(request, admin, (state, tx) => {
    if not state.machines.has(name) { fail error.not_found() }
    if state.job_on(name) is some((id, _)) {
      _ = state.jobs.update(id, job => job.progress.release(:retired))
    }

    state.machines.remove(name)
    state.histories.remove(name)
    access.revoke_key(edit state, edit tx, :machine, name)
    http.empty(204)
  })
}
