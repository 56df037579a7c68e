// Proves that a researcher who asks for a job learns nothing about anyone else's. Nothing calls
// this.
import error
import ./access { Viewer }
import ./job { Job }
import ./job_report { JobReport }
import ./jobs
import ./presence { Viewpoint }
import ./state { State }

type Outcome<T> = replied(T) | refused(error.Error)

fn outcome<T>(ask: fn() -> T fails error.Error) -> Outcome<T> {
  :replied(ask() catch refusal { return :refused(refusal) })
}

// A download, a retry and a removal go by the first of these, and `GET /jobs/:id` sends the second.
fn answers(
  state: State,
  viewer: Viewer,
  id: Str,
  viewpoint: Viewpoint,
) -> (Outcome<Job>, Outcome<JobReport>) {
  (
    outcome(() => viewer.job(state, id)),
    outcome(() => jobs.report_for(viewer, state, id, viewpoint)),
  )
}

// Adding, changing or removing someone else's job makes no difference to those, or to a refusal.
pub fn others_job_changes_no_answer(
  edit state: State,
  viewer: Viewer,
  asked_id: Str,
  viewpoint: Viewpoint,
  secret_id: Str,
  secret: Job?,
) -> ProofOnly<Bool> fails nothing {
  claim result

  researcher = viewer.only_owner else return proof_only(true)
  is_own = state.jobs.get(secret_id)?.owner == researcher or secret?.owner == researcher
  if is_own { return proof_only(true) }

  before = answers(state, viewer, asked_id, viewpoint)
  if secret is some(job) { state.jobs.put(secret_id, job) } else { state.jobs.remove(secret_id) }
  after = answers(state, viewer, asked_id, viewpoint)
  proof_only(identical(before, after))
}
