// What happens when a machine checks in. This is the only place where a job is given to a machine.
import error
import ./availability
import ./forecast
import ./job { Job }
import ./move { Move }
import ./plan { Obstacle, Pause, Plan, Report, RunOrder }
import ./presence { Times }
import ./progress { has_heard, same_but_for_save, Run }
import ./state { is_same_job, keeps_record, Machine, State }
import ./timetable { free_until, is_in_class }
import ./upload_timing { next_upload, Situation }

spec fn stays_or_moves(was: Job, job: Job) -> Bool {
  last = was.progress.runs.size - 1
  if was.progress.runs.get(last) is some(held) and held.ending is none {
    job.progress.runs.get(last) is some(run)
      and run.machine == held.machine
      and run.ending is none | some(:moved(_))
  } else {
    true
  }
}

// A check-in takes a job from its machine only by a move.
spec fn only_moves(before: State, after: State) -> Bool {
  every id: Text {
    if before.jobs.row(id) is some(was) {
      after.jobs.row(id) is some(job) and stays_or_moves(was, job)
    }
  }
}

spec fn changes_own_part(was: Job, job: Job, name: Str) -> Bool {
  job.progress.uploaded == was.progress.uploaded
    and job.progress.runs.count(run => run.was_given_up())
      == was.progress.runs.count(run => run.was_given_up())
    and job.progress.runs.size >= was.progress.runs.size
    and every i, run in job.progress.runs {
      run.machine == name
        or (was.progress.runs.get(i) is some(earlier)
          and run == Run { ..earlier, ending: run.ending }
          and (run.ending == earlier.ending
            or (run.ending is some(:moved(_)) and job.progress.runs.size > was.progress.runs.size)))
    }
}

// A check-in uploads nothing and gives nothing up. All that it does to another machine's run is to
// take the job over.
spec fn changes_own_parts(before: State, after: State, name: Str) -> Bool {
  every id: Text {
    if after.jobs.row(id) is some(job) {
      before.jobs.row(id) is some(was) and changes_own_part(was, job, name)
    }
  }
}

spec fn keeps_records(before: State, after: State) -> Bool {
  every id: Text {
    if before.jobs.row(id) is some(was) {
      after.jobs.row(id) is some(job)
        and is_same_job(was, job)
        and keeps_record(was.progress.runs, job.progress.runs)
    }
  }
}

// A machine has nothing of a run that it doesn't mention.
spec fn on_disk(report: Report, id: Str, number: Int) -> Int {
  if report.saved is some(save) and save.job == id and save.run == number { save.units } else { 0 }
}

// Each of the machine's runs, past or present, is brought up to date with its report.
spec fn records_report(before: State, after: State, name: Str, report: Report) -> Bool {
  every id: Text {
    if before.jobs.row(id) is some(was) {
      after.jobs.row(id) is some(job) and every i, earlier in was.progress.runs {
        if earlier.machine == name {
          job.progress.runs.get(i) is some(run)
            and has_heard(earlier, run, on_disk(report, id, i + 1))
        }
      }
    }
  }
}

// Returns the id of the job that a machine would be given. This may weigh a move for every job, so
// it's done before the check-in's change, where it doesn't hold up other machines.
pub fn propose(state: State, name: Str, report: Report, times: Times) -> Text? {
  machine = try state.machines.get(name)
  is_in_class_now = free_until(state.classes_for(machine), times.now) == times.now
  if is_in_class_now or report.in_use or state.job_on(name) is not none { return none }
  offer = try find_offer(state, name, machine, times, from: "")
  offer.id
}

// `proposed` only says where to start looking for a job. Whether to give it is decided here.
pub fn check_in(
  edit state: State,
  name: Str,
  report: Report,
  times: Times,
  proposed: Text?,
) -> Plan {
  claim only_moves(old state, state)
  claim changes_own_parts(old state, state, name)
  claim keeps_records(old state, state)
  claim if succeeds { records_report(old state, state, name, report) }

  // No run is planned into a class in the machine's room.
  claim if succeeds and result is :run(order) {
    (old state).machines.row(name) is some(machine)
      and (old state).rooms.row(machine.room) is some(room)
      and times.now < order.stop_at
      and every moment: Moment {
        if times.now <= moment < order.stop_at { not is_in_class(room.classes, moment) }
      }
  }

  now = times.now
  machine = error.found(state.machines.get(name))
  stop_at = free_until(state.classes_for(machine), now)
  obstacle: Obstacle? = if stop_at == now { :class } else if report.in_use { :in_use } else { none }

  availability.record_check_in(edit state, name, machine, report, times)
  record_local_save(edit state, name, report)
  if obstacle is none and state.job_on(name) is none and proposed is some(from) {
    claim_job(edit state, name, machine, times, from)
  }

  (id, job) = state.job_on(name) else return :idle
  number = job.progress.runs.size
  if obstacle is some(reason) { return :pause(Pause { job: id, run: number, reason }) }

  run = job.progress.current() else panic("a job that's on a machine has a run")
  situation = Situation {
    now,
    stop_at,
    last_upload: run.uploaded_at,
    transfer: machine.hardware.transfer_time(job.transfer_bytes()),
    has_result: run.saved == job.progress.units,
  }

  :run(RunOrder {
    job: id,
    run: number,
    command: job.command,
    units: job.progress.units,
    resume_from: run.saved,
    download: run.needs_download,
    stop_at,
    upload_at: next_upload(situation, availability.outlook(state, name, machine, now)),
  })
}

spec fn only_updates_saves(before: State, after: State) -> Bool {
  every id: Text {
    if before.jobs.row(id) is some(was) {
      after.jobs.row(id) is some(job)
        and job.progress.runs.size == was.progress.runs.size
        and every i, earlier in was.progress.runs {
          same_but_for_save(earlier, job.progress.runs[i])
        }
    }
  }
}

fn record_local_save(edit state: State, name: Str, report: Report) {
  claim only_updates_saves(old state, state)
  claim changes_own_parts(old state, state, name)
  claim keeps_records(old state, state)
  claim if succeeds { records_report(old state, state, name, report) }

  // The job may have been removed, and then there's nothing to record.
  if report.saved is some(save) {
    _ = state.jobs.update(save.job, job => {
      if save.units > job.progress.units {
        fail error.bad_request("The job doesn't have that many units.", code: "too_many_units")
      }

      job.progress.record_save(name, save.run, save.units)
    })
  }

  // A machine that doesn't mention its current run has nothing of it.
  (id, held) = state.job_on(name) else return
  number = held.progress.runs.size
  if report.saved is some(save) and save.job == id and save.run == number { return }
  _ = state.jobs.update(id, job => job.progress.record_save(name, number, 0))
}

spec fn only_ends_runs(before: State, after: State) -> Bool {
  every id: Text {
    if before.jobs.row(id) is some(was) {
      after.jobs.row(id) is some(job) and every i, earlier in was.progress.runs {
        job.progress.runs.get(i) is some(run) and run == Run { ..earlier, ending: run.ending }
      }
    }
  }
}

fn claim_job(edit state: State, name: Str, machine: Machine, times: Times, from: Str) {
  claim only_moves(old state, state)
  claim changes_own_parts(old state, state, name)
  claim keeps_records(old state, state)
  claim only_ends_runs(old state, state)

  offer = find_offer(state, name, machine, times, from) else return
  _ = state.jobs.update(offer.id, job => {
    if offer.move is some(justified) { job.progress.release(:moved(justified)) }
    job.progress.start(name, times.now)
  })
}

data Offer { id: Text, move: Move? }

// Finds the oldest job that a free machine can begin now and can finish. If another machine has
// that job, it has to be away, and a restart here has to be expected to finish sooner.
fn find_offer(state: State, name: Str, machine: Machine, times: Times, from: Str) -> Offer? {
  outlook = availability.outlook(state, name, machine, times.now)
  for row in state.jobs.all_with_key(it => it.open, true).from(from) {
    job = row.value()
    current = job.progress.current()
    if current is some(run) and availability.is_running(state, run, times) { continue }
    if job.has_failed_on(name) { continue }

    work = forecast.work_to_restart(job, machine.hardware, outlook)
    if not work.can_begin(outlook.usual_week, times.now) { continue }
    restarting = work.finish(outlook.usual_week, times.now) else continue
    run = current else return Offer { id: row.key(), move: none }

    waiting = availability.forecast_stay(state, job, run, times).finish
    if move.weigh(restarting, waiting) is some(sooner) {
      return Offer { id: row.key(), move: sooner }
    }
  }

  none
}
