// What happens when a machine checks in. This is the only place where a job is given to a machine.
import error
import ./availability
import ./presence { Times }
import ./plan { Obstacle, Pause, Plan, Report, RunOrder }
import ./state { State }
import ./timetable { free_until, is_in_class }

pub fn check_in(edit state: State, name: Str, report: Report, times: Times) -> Plan {
  // No run is planned into a class in the machine's room.
  claim if succeeds and result is :run(order) {
    (old state).machines.row(name) is some(machine)
      and (old state).rooms.row(machine.room) is some(room)
      and times.now < order.stop_at
      and every moment: Moment {
        if times.now <= moment < order.stop_at { not is_in_class(room.classes, moment) }
      }
  }

  now = times.now
  machine = error.found(state.machines.get(name))
  stop_at = free_until(state.classes_for(machine), now)
  obstacle: Obstacle? = if stop_at == now { :class } else if report.in_use { :in_use } else { none }

  availability.record_check_in(edit state, name, machine, report, times)
  record_local_save(edit state, name, report)
  if obstacle is none and state.job_on(name) is none { claim_job(edit state, name, now) }

  (id, job) = state.job_on(name) else return :idle
  number = job.progress.runs.size
  if obstacle is some(reason) { return :pause(Pause { job: id, run: number, reason }) }

  run = job.progress.current() else panic("a job that's on a machine has a run")
  :run(RunOrder {
    job: id,
    run: number,
    command: job.command,
    units: job.progress.units,
    resume_from: run.saved,
    download: run.needs_download,
    stop_at,
  })
}

fn record_local_save(edit state: State, name: Str, report: Report) {
  // The job may have been removed, and then there's nothing to record.
  if report.saved is some(save) {
    _ = state.jobs.update(save.job, job => {
      if save.units > job.progress.units {
        fail error.bad_request("The job doesn't have that many units.", code: "too_many_units")
      }

      job.progress.record_save(name, save.run, save.units)
    })
  }

  // A machine that doesn't mention its current run has nothing of it.
  (id, held) = state.job_on(name) else return
  number = held.progress.runs.size
  if report.saved is some(save) and save.job == id and save.run == number { return }
  _ = state.jobs.update(id, job => job.progress.record_save(name, number, 0))
}

// Gives the machine the oldest job that no other has.
fn claim_job(edit state: State, name: Str, now: Moment) {
  for id in state.jobs.all_with_key(it => it.open, true).keys() {
    var job = state.jobs.get(id) else panic("an indexed job exists")
    if job.progress.current() is not none { continue }
    job.progress.start(name, now)
    state.jobs.put(id, job)
    return
  }
}
