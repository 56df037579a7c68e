// The terms in which dispatch.stet's claims say what a check-in does. None of this is ever run.
part of dispatch

spec fn stays_or_moves(was: Job, job: Job) -> Bool {
  last = was.progress.runs.size - 1
  if was.progress.runs.get(last) is some(held) and held.ending is none {
    job.progress.runs.get(last) is some(run)
      and run.machine == held.machine
      and (run.ending is none
        or (run.ending is some(:moved(_)) and job.progress.runs.size > last + 1))
  } else {
    true
  }
}

// A check-in takes a job from its machine only by a move.
spec fn only_moves(before: State, after: State) -> Bool {
  every id: Text {
    if before.jobs.row(id) is some(was) {
      after.jobs.row(id) is some(job) and stays_or_moves(was, job)
    }
  }
}

spec fn changes_own_part(was: Job, job: Job, name: Str) -> Bool {
  job.progress.uploaded == was.progress.uploaded
    and job.progress.runs.count(run => run.was_given_up())
      == was.progress.runs.count(run => run.was_given_up())
    and job.progress.runs.size >= was.progress.runs.size
    and every i, run in job.progress.runs {
      run.machine == name
        or (was.progress.runs.get(i) is some(earlier)
          and run == Run { ..earlier, ending: run.ending }
          and (run.ending == earlier.ending
            or (run.ending is some(:moved(_)) and job.progress.runs.size > was.progress.runs.size)))
    }
}

// A check-in uploads nothing and gives nothing up. All that it does to another machine's run is to
// take the job over.
pub spec fn changes_own_parts(before: State, after: State, name: Str) -> Bool {
  every id: Text {
    if after.jobs.row(id) is some(job) {
      before.jobs.row(id) is some(was) and changes_own_part(was, job, name)
    }
  }
}

spec fn keeps_records(before: State, after: State) -> Bool {
  every id: Text {
    if before.jobs.row(id) is some(was) {
      after.jobs.row(id) is some(job)
        and is_same_job(was, job)
        and keeps_record(was.progress.runs, job.progress.runs)
    }
  }
}

// A machine has nothing of a run that it doesn't mention.
spec fn on_disk(sent: CheckIn, id: Str, number: Int) -> Int {
  if sent.saved is some(save) and save.job == id and save.run == number { save.units } else { 0 }
}

// Each of the machine's runs, past or present, is brought up to date with its check-in.
spec fn records_check_in(before: State, after: State, name: Str, sent: CheckIn) -> Bool {
  every id: Text {
    if before.jobs.row(id) is some(was) {
      after.jobs.row(id) is some(job) and every i, earlier in was.progress.runs {
        if earlier.machine == name {
          job.progress.runs.get(i) is some(run)
            and has_heard(earlier, run, on_disk(sent, id, i + 1))
        }
      }
    }
  }
}

// The two halves of a check-in each leave alone what the other changes.
spec fn only_updates_saves(before: State, after: State) -> Bool {
  every id: Text {
    if before.jobs.row(id) is some(was) {
      after.jobs.row(id) is some(job)
        and job.progress.runs.size == was.progress.runs.size
        and job.progress.runs_before_retry == was.progress.runs_before_retry
        and every i, earlier in was.progress.runs {
          same_but_for_save(earlier, job.progress.runs[i])
        }
    }
  }
}

spec fn only_ends_runs(before: State, after: State) -> Bool {
  every id: Text {
    if before.jobs.row(id) is some(was) {
      after.jobs.row(id) is some(job) and every i, earlier in was.progress.runs {
        job.progress.runs.get(i) is some(run) and run == Run { ..earlier, ending: run.ending }
      }
    }
  }
}

spec fn is_same_machine(a: Machine, b: Machine) -> Bool {
  a.room == b.room and a.hardware == b.hardware
}

// The run's machine is held up, and the move's two times are the forecasts for this job on that
// machine and on the one that asks. A Move's own claim says that the restart's is earlier.
spec fn justifies(
  state: State,
  job: Job,
  run: Run,
  name: Str,
  viewpoint: Viewpoint,
  made: Move,
) -> Bool {
  is_held_up(state, run.machine, viewpoint)
    and finish_by_restarting(state, job, name, viewpoint.now) == made.finish_by_restarting
    and finish_by_waiting(state, job, run, viewpoint) == made.finish_by_waiting
}

// A machine is given only a job that it can begin and finish, and each move is justified.
spec fn follows_forecasts(before: State, after: State, name: Str, viewpoint: Viewpoint) -> Bool {
  every id: Text {
    if before.jobs.row(id) is some(was) and after.jobs.row(id) is some(job) {
      last = was.progress.runs.size - 1
      (if job.progress.runs.size > was.progress.runs.size {
        finish_by_restarting(after, job, name, viewpoint.now) is not none
      })
        and if was.progress.runs.get(last) is some(held)
            and held.ending is none
            and job.progress.runs.get(last) is some(run)
            and run.ending is some(:moved(made)) {
              justifies(after, job, run, name, viewpoint, made)
            }
    }
  }
}

// The machine gave this job up within an hour of now, and it hasn't been retried since. That may be
// in the hour to come, if the clock has been set back.
spec fn gave_up_lately(job: Job, name: Str, now: Moment) -> Bool {
  any i, run in job.progress.runs {
    i >= job.progress.runs_before_retry
      and run.machine == name
      and run.was_given_up()
      and run.given_up_at is some(at)
      and -1h < now - at < 1h
  }
}

spec fn has_to_wait(state: State, name: Str, owner: Str, now: Moment) -> Bool {
  any id: Text {
    state.jobs.row(id) is some(job) and job.owner == owner and gave_up_lately(job, name, now)
  }
}

// No run begins, from the queue or by a move, while its machine has to wait for the job's owner.
spec fn waits_after_give_ups(before: State, after: State, name: Str, now: Moment) -> Bool {
  every id: Text {
    if before.jobs.row(id) is some(was) and after.jobs.row(id) is some(job) {
      job.progress.runs.size == was.progress.runs.size
        or not has_to_wait(before, name, was.owner, now)
    }
  }
}

// `add_keys` claims that these are just the researcher's jobs which have a run that hasn't ended.
spec fn machines_held(state: State, owner: Str) -> Int {
  state.jobs.rows_with(it => it.held_for, owner).size()
}

spec fn is_under_limit(state: State, owner: Str) -> Bool {
  if state.limits.row(owner) is some(most) { machines_held(state, owner) < most }
}

// The number of machines that a researcher has never goes up to more than their limit.
spec fn keeps_to_limits(before: State, after: State) -> Bool {
  every owner: Text {
    if before.limits.row(owner) is some(most) {
      machines_held(after, owner) <= max(most, machines_held(before, owner))
    }
  }
}

// The job is queued, and nothing keeps it from this machine. No limit counts but its owner's.
spec fn is_due(state: State, job: Job, name: Str, now: Moment) -> Bool {
  job.is_open()
    and job.progress.current() is none
    and is_under_limit(state, job.owner)
    and not job.was_given_up_by(name)
    and not has_to_wait(state, name, job.owner, now)
    and finish_by_restarting(state, job, name, now) is not none
}
