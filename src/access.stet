// Who is calling, and what they may see. Administrators' tokens come from a setting, and they issue
// a key to each researcher and each machine.
import codec
import error
import server/auth
import server/config
import server/http { Response, SignedIn }
import server/saved_state { Tx }
import server/verbs
import ./job { Job }
import ./state { database, Key, State }

// The prefix keeps a machine and a researcher of the same name apart.
pub table Role | rank: Int | prefix: Str {
  machine      | 1         | "machine:"
  researcher   | 2         | "researcher:"
  admin        | 3         | ""
}

pub fn Role.caller_id(self, name: Str) -> Text { "{@prefix}{name}" }

pub type Admin = http.Staff<Text>

pub fn sign_in(admins: config.Tokens, request: http.SignInRequest) -> auth.SignIn<Text> {
  if auth.verify_token(request.bearer(), admins) is some(proof) {
    return auth.by_proof(proof, Role.admin.rank)
  }

  auth.by_hash(request.bearer(), hash => {
    (id, key) = database.state().keys.find(it => it.hash, codec.hex(hash)) else return :unknown
    :found(id, key.rank)
  })
}

// Gives someone a new key in place of any that they had, and returns it as the reply's "token".
pub fn issue_key(edit state: State, role: Role, name: Str, take reply: Response) -> Response {
  token = auth.new_token()
  state.keys.put(role.caller_id(name), Key { hash: codec.hex(token.hash), rank: role.rank })
  reply.with_token("token", token)
}

// Whoever is given the name next won't be sent the replies that were stored for it.
pub fn revoke_key(edit state: State, edit tx: Tx, role: Role, name: Str) {
  state.keys.remove(role.caller_id(name))
  _ = tx.remove_idempotency_keys(role.caller_id(name))
}

fn name_in_role(by: SignedIn<Text>, role: Role) -> Text {
  if by.role != role.rank {
    fail error.forbidden("That's only for a {role}.", code: "wrong_role")
  }

  by.id.strip_prefix(role.prefix) else panic("a caller's id begins with their role's prefix")
}

pub check Researcher { pub readonly by: SignedIn<Text>, pub readonly name: Text }

pub Researcher is verbs.Caller<Text> {
  checks = ["researcher"]

  fn admit(take by: SignedIn<Text>, _given: (), edit _tx: verbs.NoDatabase) -> Researcher {
    name = name_in_role(by, :researcher)
    Researcher { by, name }
  }
}

// Someone who may see, retry and remove jobs: a researcher's own, or all for an administrator.
pub check Viewer { pub readonly by: SignedIn<Text>, pub readonly only_owner: Text? }

pub Viewer is verbs.Caller<Text> {
  checks = ["researcher or admin"]

  fn admit(take by: SignedIn<Text>, _given: (), edit _tx: verbs.NoDatabase) -> Viewer {
    claim if succeeds {
      match result.only_owner {
        some(owner) => by.id == Role.researcher.prefix + owner
        none => by.role == Role.admin.rank
      }
    }

    if by.role == Role.admin.rank { return Viewer { by, only_owner: none } }
    name = name_in_role(by, :researcher)
    Viewer { by, only_owner: name }
  }
}

// Someone else's job gets 404, as if it didn't exist.
pub fn Viewer.job(self, state: State, id: Str) -> Job {
  claim succeeds
    == (state.jobs.row(id) is some(job) and (@only_owner is none or @only_owner == job.owner))

  found = error.found(state.jobs.get(id))
  if @only_owner is some(owner) and owner != found.owner { fail error.not_found() }
  found
}

// A machine that's calling.
pub check Worker { pub readonly by: SignedIn<Text>, pub readonly name: Text }

pub Worker is verbs.Caller<Text> {
  checks = ["machine"]

  fn admit(take by: SignedIn<Text>, _given: (), edit _tx: verbs.NoDatabase) -> Worker {
    name = name_in_role(by, :machine)
    Worker { by, name }
  }
}

// Returns the machine that a change is made for, or none if it's made for someone else.
pub fn calling_machine(tx: Tx) -> Text? { copy try tx.user_id.strip_prefix(Role.machine.prefix) }

// A change takes the machine's name from here. A proof can't tell that it's the same as a Worker's.
pub fn worker_name(tx: Tx) -> Text {
  calling_machine(tx) else panic("only a Worker's routes ask for this")
}

// A machine can reach only the job that it has now. It gets the same answer for one that has moved,
// been removed or never existed.
pub fn held_job(state: State, machine: Str, id: Str, run: Int) -> Job {
  if state.jobs.get(id) is some(found) and found.progress.is_held_by(machine, run) { return found }
  fail error.conflict("Check in for a new plan.", code: "not_your_run")
}
