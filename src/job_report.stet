// What a researcher is told about a job.
import format
import json { Json }
import ./availability
import ./job { Job }
import ./presence { Viewpoint }
import ./progress { all_work_is_accounted_for, wasted, worked, Ending, Run }
import ./state { State }

pub type Status = queued | running | waiting | finished | failed

// Why the job's machine can't upload, or why it's given none. Nothing but the researcher's report
// depends on this.
pub type Problem = no_room | slow_link | at_limit

pub data JobSummary {
  id: Text,
  owner: Text,
  title: Text,
  status: Status,
  problem: Problem?,
  units: Int,
  uploaded_units: Int,
  unsent_units: Int,  // These would be lost if the job moved now.
  lost_units: Int,
  lost_seconds: Int,  // of an ordinary machine's time
}

pub JobSummary is Json

pub data RunReport {
  run: Int,
  machine: Text,
  started_at: Moment,
  from_unit: Int,
  credited_units: Int,
  lost_units: Int,
  ending: Ending?,
}

pub data JobReport {
  summary: format.Flat<JobSummary>,
  command: Text,
  machine_expected_back: Moment?,
  expected_finish: Moment?,
  runs: List<RunReport>,
}

pub JobReport is Json

fn status(state: State, job: Job, viewpoint: Viewpoint) -> Status {
  if job.progress.is_finished() { return :finished }
  if job.has_failed() { return :failed }
  run = job.progress.current() else return :queued
  if availability.is_running(state, run, viewpoint) { :running } else { :waiting }
}

fn problem(state: State, job: Job) -> Problem? {
  run = job.progress.current() else {
    return if job.is_open() and state.is_at_limit(job.owner) { :at_limit } else { none }
  }

  if run.has_no_room { return :no_room }
  if availability.has_slow_link(state, job, run) { :slow_link } else { none }
}

pub fn summary(state: State, id: Str, job: Job, viewpoint: Viewpoint) -> JobSummary {
  // The researcher is told of every unit that was worked, and exactly how many of them were lost.
  claim result.uploaded_units + result.unsent_units + result.lost_units
      == job.progress.runs.sum(worked) by {
    all_work_is_accounted_for(job.progress)
  }

  claim result.uploaded_units == job.progress.uploaded
  claim result.lost_units == job.progress.runs.sum(wasted)
  claim result.lost_seconds == result.lost_units * job.seconds_per_unit

  lost_units = job.progress.lost()
  JobSummary {
    id,
    owner: job.owner,
    title: job.title,
    status: status(state, job, viewpoint),
    problem: problem(state, job),
    units: job.progress.units,
    uploaded_units: job.progress.uploaded,
    unsent_units: job.progress.current()?.unsent() else 0,
    lost_units,
    lost_seconds: lost_units * job.seconds_per_unit,
  }
}

fn run_report(number: Int, run: Run) -> RunReport {
  RunReport {
    run: number,
    machine: run.machine,
    started_at: run.started_at,
    from_unit: run.from,
    credited_units: run.uploaded - run.from,
    lost_units: run.lost(),
    ending: run.ending,
  }
}

pub fn report(state: State, id: Str, job: Job, viewpoint: Viewpoint) -> JobReport {
  claim result.summary.value == summary(state, id, job, viewpoint)
  claim result.runs.size == job.progress.runs.size
  claim every i, run in job.progress.runs {
    result.runs[i].lost_units == wasted(run)
      and result.runs[i].credited_units == run.uploaded - run.from
  }

  brief = summary(state, id, job, viewpoint)
  stay = job.progress.current().map(run => availability.forecast_stay(state, job, run, viewpoint))
  runs = job.progress.runs
  JobReport {
    summary: format.Flat(brief),
    command: job.command,
    machine_expected_back: if brief.status is :waiting { stay?.resumes } else { none },
    expected_finish: stay?.finish,
    runs: List.filled_by(runs.size, i => run_report(i + 1, runs[i])),
  }
}
