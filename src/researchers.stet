// The routes by which an administrator adds, limits and removes researchers.
import error
import json { Json }
import server/http { Created, Reply, Request, Response }
import server/verbs { Verbs }
import ./access { Admin, Role }
import ./state { database, MaxMachines, Name, State }

pub fn add_routes(edit router: http.Router<Text>) {
  router.write("POST /researchers", add)
  router.read("GET /researchers", list)
  router.write("POST /researchers/:name/key", replace_key)
  router.write("DELETE /researchers/:name", remove)
  router.write("PUT /researchers/:name/limit", put_limit)
  router.read("GET /researchers/:name/limit", show_limit)
}

data Named is Json { name: Name }
data Names is Json { researchers: List<Text> }
data NewLimit is Json { max_machines: MaxMachines? }
data LimitView is Json { name: Text, max_machines: MaxMachines?, machines: Int }

fn exists(state: State, name: Str) -> Bool { state.keys.has(Role.researcher.caller_id(name)) }

fn add(admin: Admin, request: Request, new: Named) -> Response {
  database.write(request, admin, (state, _) => {
    if exists(state, new.name) { fail error.conflict(code: "name_taken") }
    access.issue_key(edit state, :researcher, new.name, Created(new).respond())
  })
}

fn list(_: Admin, request: Request) -> Names {
  prefix = Role.researcher.prefix
  ids = database.read(request, state => state.keys.all().with_prefix(prefix).keys())
  Names { researchers: ids.map(id => copy id.trim_prefix(prefix)) }
}

fn replace_key(admin: Admin, request: Request, name: Name) -> Response {
  database.write(request, admin, (state, _) => {
    if not exists(state, name) { fail error.not_found() }
    access.issue_key(edit state, :researcher, name, http.json_of(200, Named { name }))
  })
}

fn remove(admin: Admin, request: Request, name: Name) -> Response {
  database.write(request, admin, (state, tx) => {
    if not exists(state, name) { fail error.not_found() }
    for id in state.jobs.all_with_key(it => it.owner, name).keys() { state.jobs.remove(id) }
    state.limits.remove(name)
    access.revoke_key(edit state, edit tx, :researcher, name)
    http.empty(204)
  })
}

fn limit_of(state: State, name: Str) -> LimitView {
  LimitView { name, max_machines: state.limits.get(name), machines: state.machines_of(name) }
}

fn put_limit(admin: Admin, request: Request, name: Name, sent: NewLimit) -> Response {
  database.write(request, admin, (state, _) => {
    if not exists(state, name) { fail error.not_found() }
    if sent.max_machines is some(most) {
      state.limits.put(name, most)
    } else {
      state.limits.remove(name)
    }

    http.json_of(200, limit_of(state, name))
  })
}

fn show_limit(_: Admin, request: Request, name: Name) -> LimitView {
  database.read(request, state => {
    if not exists(state, name) { fail error.not_found() }
    limit_of(state, name)
  })
}
