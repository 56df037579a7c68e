// What a researcher is told about a job.
import format
import json { Json }
import ./job { Job }
import ./progress { Ending, Run }

pub type Status = queued | running | finished

pub data JobSummary {
  id: Text,
  owner: Text,
  title: Text,
  status: Status,
  units: Int,
  uploaded_units: Int,
  unsent_units: Int,  // These would be lost if the job moved now.
  lost_units: Int,
  lost_seconds: Int,  // of an ordinary machine's time
}

pub JobSummary is Json

pub data RunReport {
  run: Int,
  machine: Text,
  started_at: Moment,
  from_unit: Int,
  credited_units: Int,
  lost_units: Int,
  ending: Ending?,
}

pub data JobReport { summary: format.Flat<JobSummary>, command: Text, runs: List<RunReport> }
pub JobReport is Json

fn status(job: Job) -> Status {
  if job.progress.is_finished() { return :finished }
  if job.progress.current() is none { :queued } else { :running }
}

pub fn summary(id: Str, job: Job) -> JobSummary {
  lost_units = job.progress.lost()
  JobSummary {
    id,
    owner: job.owner,
    title: job.title,
    status: status(job),
    units: job.progress.units,
    uploaded_units: job.progress.uploaded,
    unsent_units: job.progress.current()?.unsent() else 0,
    lost_units,
    lost_seconds: lost_units * job.seconds_per_unit,
  }
}

fn run_report(number: Int, run: Run) -> RunReport {
  RunReport {
    run: number,
    machine: run.machine,
    started_at: run.started_at,
    from_unit: run.from,
    credited_units: run.uploaded - run.from,
    lost_units: run.lost(),
    ending: run.ending,
  }
}

pub fn report(id: Str, job: Job) -> JobReport {
  runs = job.progress.runs
  JobReport {
    summary: format.Flat(summary(id, job)),
    command: job.command,
    runs: List.filled_by(runs.size, i => run_report(i + 1, runs[i])),
  }
}
