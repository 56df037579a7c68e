// The routes that machines call.
import json { Json }
import server/http { Request, Response }
import server/rules
import server/verbs { Verbs }
import ./access { Worker }
import ./availability
import ./dispatch
import ./plan { Plan, Report }
import ./progress { Failure }
import ./state { database }

pub fn add_routes(edit router: http.Router<Text>) {
  router.write("POST /check-in", check_in)
  router.write("POST /jobs/:id/runs/:run/give-up", give_up)
}

// It has the server's time, since a machine's own clock may not survive a power cut.
data PlanReply is Json { now: Moment, plan: Plan }

fn check_in(worker: Worker, request: Request, report: Report) -> Response {
  asked = availability.times_at(Clock.now())
  proposed = database.read(request, state => dispatch.propose(state, worker.name, report, asked))

  // A check-in is safe to repeat, and a stored plan could be out of date.
  database.write(request, rules.caller(worker.by).ignore_idempotency_key(), (state, tx) => {
    times = availability.times_at(tx.now)
    plan = dispatch.check_in(edit state, access.worker_name(tx), report, times, proposed)
    http.json_of(200, PlanReply { now: times.now, plan })
  })
}

// A machine calls this if the job's command fails on it.
fn give_up(worker: Worker, request: Request, id: Str, run: Int, failure: Failure) -> Response {
  database.write(request, worker.by, (state, tx) => {
    var found = access.held_job(state, access.worker_name(tx), id, run)
    found.progress.release(:gave_up(failure))
    state.jobs.put(id, found)
    http.empty(204)
  })
}
