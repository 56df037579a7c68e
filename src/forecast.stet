// When a machine would finish a job. Both sides of the choice between waiting and moving are
// worked out here, in the same way.
import ./fitting { after_steps }
import ./forecast_spec { work_left }
import ./hardware { Hardware }
import ./history { Outlook }
import ./job { Job }
import ./progress { Run }
import ./schedule { Schedule }
import ./week { one_week }

// A finish that's further off than a hundred years counts as never.
const horizon = one_week * 5_218

// What a machine has left to do, in order. Neither a transfer nor a unit can be split between two
// quiet stretches.
pub data Work { download: Duration, units: Int, unit_time: Duration, upload: Duration }
  where units >= 0 and unit_time > 0s

fn work_after(
  done: Int,
  needs_download: Bool,
  job: Job,
  hardware: Hardware,
  outlook: Outlook,
) -> Work {
  transfer = hardware.transfer_time(job.transfer_bytes())
  Work {
    download: if needs_download { transfer } else { 0s },
    units: job.progress.units - done,
    unit_time: 1s * job.seconds_per_unit * 100 * 100 / (hardware.speed_percent * outlook.uptime),
    upload: transfer,
  }
}

// Returns the work for a machine that goes on from the uploaded progress.
pub fn work_to_restart(job: Job, hardware: Hardware, outlook: Outlook) -> Work {
  claim result
    == work_left(job, job.progress.uploaded, job.progress.uploaded > 0, hardware, outlook.uptime)

  work_after(job.progress.uploaded, job.progress.uploaded > 0, job, hardware, outlook)
}

// Returns the work for the machine that has the job, which goes on from its own save.
pub fn work_to_continue(job: Job, run: Run, hardware: Hardware, outlook: Outlook) -> Work {
  claim result == work_left(job, run.saved, run.needs_download, hardware, outlook.uptime)

  work_after(run.saved, run.needs_download, job, hardware, outlook)
}

// Returns whether a unit would be done before the machine is next expected to be busy.
pub fn Work.can_begin(self, schedule: Schedule, now: Moment) -> Bool {
  schedule.quiet_from(now) is some(stretch)
    and stretch.start == now
    and @download + @unit_time <= stretch.length()
}

// Returns when the result would have been uploaded, or none if it never would.
pub fn Work.finish(self, schedule: Schedule, from: Moment) -> Moment? {
  downloaded = try after_transfer(schedule, from, @download)
  computed = try after_steps(schedule, downloaded, @units, @unit_time)
  if computed - from > horizon { return none }
  after_transfer(schedule, computed, @upload)
}

fn after_transfer(schedule: Schedule, start: Moment, length: Duration) -> Moment? {
  if length == 0s { return start }
  if length > one_week { return none }  // No plan reaches further than that.
  after_steps(schedule, start, 1, length)
}
