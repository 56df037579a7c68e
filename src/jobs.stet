// The routes by which researchers submit and follow their jobs.
import json { Json }
import server/http { Created, Reply, Request, Response }
import server/verbs { Verbs }
import ./access { Researcher, Viewer }
import ./availability
import ./job { CheckpointSize, Command, Job, SecondsPerUnit, Title }
import ./job_report { JobReport, JobSummary }
import ./paging { Wanted }
import ./progress { Progress, Units }
import ./state { database }

pub fn add_routes(edit router: http.Router<Text>) {
  router.write("POST /jobs", add)
  router.read("GET /jobs", list)
  router.read("GET /jobs/:id", show)
  router.write("DELETE /jobs/:id", remove)
}

data NewJob {
  title: Title,
  command: Command,
  units: Units,
  seconds_per_unit: SecondsPerUnit,
  checkpoint_bytes: CheckpointSize,
} where units > 0, "must have at least one unit"

NewJob is Json

data JobPage { jobs: List<JobSummary>, next: Text? }
JobPage is Json { writes_null = true }

fn add(researcher: Researcher, request: Request, new: NewJob) -> Response {
  database.write(request, researcher.by, (state, tx) => {
    id = tx.new_id()
    submitted = Job {
      owner: researcher.name,
      title: new.title,
      command: new.command,
      seconds_per_unit: new.seconds_per_unit,
      checkpoint_bytes: new.checkpoint_bytes,
      progress: Progress(new.units),
    }

    state.jobs.insert(id, submitted)
    Created(job_report.summary(state, id, submitted, availability.times_at(tx.now))).respond()
  })
}

fn list(viewer: Viewer, request: Request, wanted: Wanted) -> JobPage {
  times = availability.times_at(Clock.now())
  database.read(request, state => {
    page = match viewer.only_owner {
      some(owner) => state.jobs
        .all_with_key(it => it.owner, owner)
        .page(
          wanted.from,
          wanted.limit,
          (id, found) => some(job_report.summary(state, id, found, times)),
        )
      none => state.jobs.all().page(
        wanted.from,
        wanted.limit,
        (id, found) => some(job_report.summary(state, id, found, times)),
      )
    }

    JobPage { jobs: page.items, next: page.next }
  })
}

fn show(viewer: Viewer, request: Request, id: Str) -> JobReport {
  times = availability.times_at(Clock.now())
  database.read(request, state => job_report.report(state, id, viewer.job(state, id), times))
}

fn remove(viewer: Viewer, request: Request, id: Str) -> Response {
  database.write(request, viewer.by, (state, _) => {
    _ = viewer.job(state, id)
    state.jobs.remove(id)
    http.empty(204)
  })
}
