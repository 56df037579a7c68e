// The routes by which an administrator enrolls, inspects and retires machines.
import error
import json { Json }
import server/http { Created, Reply, Request, Response }
import server/verbs { Verbs }
import ./access { Admin }
import ./hardware { Hardware }
import ./paging { Wanted }
import ./state { database, Machine, Name }

pub fn add_routes(edit router: http.Router<Text>) {
  router.write("POST /machines", enroll)
  router.read("GET /machines", list)
  router.read("GET /machines/:name", show)
  router.write("PUT /machines/:name/hardware", set_hardware)
  router.write("DELETE /machines/:name", retire)
}

data NewMachine is Json { name: Name, room: Name, hardware: Hardware }
data MachineView is Json { name: Text, room: Text, hardware: Hardware }

data MachinePage { machines: List<MachineView>, next: Text? }
MachinePage is Json { writes_null = true }

fn view(name: Str, machine: Machine) -> MachineView {
  MachineView { name, room: machine.room, hardware: machine.hardware }
}

fn enroll(admin: Admin, request: Request, new: NewMachine) -> Response {
  database.write(request, admin, (state, _) => {
    if state.machines.has(new.name) { fail error.conflict(code: "name_taken") }
    if not state.rooms.has(new.room) {
      fail error.conflict("Set that room's timetable first.", code: "unknown_room")
    }

    state.machines.insert(new.name, Machine { room: new.room, hardware: new.hardware })
    access.issue_key(edit state, :machine, new.name, Created(new).respond())
  })
}

fn list(_: Admin, request: Request, wanted: Wanted) -> MachinePage {
  database.read(request, state => {
    rows = state.machines.all()
    page = rows.page(wanted.from, wanted.limit, (name, machine) => some(view(name, machine)))
    MachinePage { machines: page.items, next: page.next }
  })
}

fn show(_: Admin, request: Request, name: Name) -> MachineView {
  database.read(request, state => view(name, error.found(state.machines.get(name))))
}

fn set_hardware(admin: Admin, request: Request, name: Name, sent: Hardware) -> Response {
  database.write(request, admin, (state, _) => {
    is_found = state.machines.update(name, machine => { machine.hardware = sent })
    if not is_found { fail error.not_found() }
    http.json_of(200, sent)
  })
}

fn retire(admin: Admin, request: Request, name: Name) -> Response {
  database.write(request, admin, (state, tx) => {
    if not state.machines.has(name) { fail error.not_found() }
    if state.job_on(name) is some((id, _)) {
      _ = state.jobs.update(id, job => job.progress.release())
    }

    state.machines.remove(name)
    access.revoke_key(edit state, edit tx, :machine, name)
    http.empty(204)
  })
}
