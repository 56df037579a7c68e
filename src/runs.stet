// The routes that machines call.
import json { Json }
import server/http { Request, Response }
import server/rules
import server/saved_state { Tx }
import server/verbs { Verbs }
import ./access { Worker }
import ./availability
import ./calendar_spec { is_class_time }
import ./dispatch
import ./plan { CheckIn, Plan }
import ./progress { GiveUp }
import ./state { database, State }

pub fn add_routes(edit router: http.Router<Text>) {
  router.write("POST /check-in", check_in)
  router.write("POST /jobs/:id/runs/:run/give-up", give_up)
}

// It has the server's time, since a machine's own clock may not survive a power cut.
data PlanReply is Json { now: Moment, plan: Plan }

fn check_in(worker: Worker, request: Request, sent: CheckIn) -> Response {
  asked = availability.times_at(Clock.now())
  proposed = database.read(request, state => dispatch.propose(state, worker.name, sent, asked))

  // A check-in is safe to repeat, and a stored plan could be out of date.
  database.write(request, rules.caller(worker.by).ignore_idempotency_key(), (state, tx) => {
    http.json_of(200, make_plan(edit state, tx, sent, proposed))
  })
}

fn make_plan(edit state: State, tx: Tx, sent: CheckIn, proposed: Text?) -> PlanReply {
  claim access.calling_machine(tx) is some(name)
    and dispatch.changes_own_parts(old state, state, name)

  // The plan is for the caller's room, at the time of the change, however long that had to wait.
  claim if succeeds and result.plan is :run(order) {
    access.calling_machine(tx) is some(name)
      and (old state).machines.row(name) is some(machine)
      and (old state).rooms.row(machine.room) is some(room)
      and every moment: Moment {
        if tx.now <= moment < order.stop_at {
          not is_class_time(room.classes, (old state).calendar, machine.room, moment)
        }
      }
  }

  times = availability.times_at(tx.now)
  plan = dispatch.check_in(edit state, access.worker_name(tx), sent, times, proposed)
  PlanReply { now: times.now, plan }
}

// A machine calls this if the job's command fails on it.
fn give_up(worker: Worker, request: Request, id: Str, run: Int, sent: GiveUp) -> Response {
  database.write(request, worker.by, (state, tx) => {
    var found = access.held_job(state, access.worker_name(tx), id, run)
    found.progress.give_up(sent, availability.times_at(tx.now).now)
    state.jobs.put(id, found)
    http.empty(204)
  })
}
