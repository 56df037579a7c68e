// The routes by which researchers submit and follow their jobs.
import error
import json { Json }
import server/http { Created, Reply, Request, Response }
import server/store
import server/verbs { Verbs }
import ./access { Researcher, Viewer }
import ./availability
import ./job { CheckpointSize, Command, Job, SecondsPerUnit, Title }
import ./job_report { JobReport, JobSummary }
import ./paging { Wanted }
import ./presence { Viewpoint }
import ./progress { Progress, Units }
import ./state { database, State }

pub fn add_routes(edit router: http.Router<Text>) {
  router.write("POST /jobs", add)
  router.read("GET /jobs", list)
  router.read("GET /jobs/:id", show)
  router.write("DELETE /jobs/:id", remove)
  router.write("POST /jobs/:id/retry", retry)
}

data NewJob {
  title: Title,
  command: Command,
  units: Units,
  seconds_per_unit: SecondsPerUnit,
  checkpoint_bytes: CheckpointSize,
} where units > 0, "must have at least one unit"

NewJob is Json

data JobPage { jobs: List<JobSummary>, next: Text? }
JobPage is Json { writes_null = true }

fn add(researcher: Researcher, request: Request, new: NewJob) -> Response {
  database.write(request, researcher.by, (state, tx) => {
    id = tx.new_id()
    submitted = Job {
      owner: researcher.name,
      title: new.title,
      command: new.command,
      seconds_per_unit: new.seconds_per_unit,
      checkpoint_bytes: new.checkpoint_bytes,
      progress: Progress(new.units),
    }

    state.jobs.insert(id, submitted)
    Created(job_report.summary(state, id, submitted, availability.viewpoint_at(tx.now))).respond()
  })
}

fn list(viewer: Viewer, request: Request, wanted: Wanted) -> JobPage {
  viewpoint = availability.viewpoint_at(Clock.now())
  database.read(request, state => {
    page = page_for(viewer, state, wanted)
    jobs = page.items.map(((id, found)) => job_report.summary(state, id, found, viewpoint))
    JobPage { jobs, next: page.next }
  })
}

fn page_for(viewer: Viewer, state: State, wanted: Wanted) -> store.Page<(Text, Job)> {
  claim if viewer.only_owner is some(owner) {
    every item in result.items { item.1.owner == owner }
  }

  match viewer.only_owner {
    some(owner) => state.jobs
      .all_with_key(it => it.owner, owner)
      .page(wanted.from, wanted.limit, (id, found) => some((copy id, copy found)))
    none =>
      state.jobs.all().page(wanted.from, wanted.limit, (id, found) => some((copy id, copy found)))
  }
}

fn show(viewer: Viewer, request: Request, id: Str) -> JobReport {
  viewpoint = availability.viewpoint_at(Clock.now())
  database.read(request, state => report_for(viewer, state, id, viewpoint))
}

// privacy.stet's proof covers this and not `show`, so put any new logic here.
pub fn report_for(viewer: Viewer, state: State, id: Str, viewpoint: Viewpoint) -> JobReport {
  job_report.report(state, id, viewer.job(state, id), viewpoint)
}

fn remove(viewer: Viewer, request: Request, id: Str) -> Response {
  database.write(request, viewer.by, (state, _) => {
    _ = viewer.job(state, id)
    state.jobs.remove(id)
    http.empty(204)
  })
}

// The job keeps its id, and so its place in the queue.
fn retry(viewer: Viewer, request: Request, id: Str) -> Response {
  database.write(request, viewer.by, (state, tx) => {
    var found = viewer.job(state, id)
    if not found.has_failed() {
      fail error.conflict("Only a failed job can be retried.", code: "not_failed")
    }

    found.progress.retry()
    state.jobs.put(id, found)
    http.json_of(200, job_report.summary(state, id, found, availability.viewpoint_at(tx.now)))
  })
}
