// The test for each of the rules that `State.rules` lists, in the same order. They're `inline`,
// since some rules' proofs aren't found otherwise.
part of state

// `machine` is the one that the change is made for, if any.
data Change { before: read State, after: read State, machine: Text? }

// Tests each job that the change edited, as it was and as it is, and none that it added or removed.
inline fn Change.all_edited_jobs(self, rule: fn(Job, Job) -> Bool) -> Bool {
  @after.jobs.all_changes(@before.jobs, (_, old_job, new_job) => {
    (some(was), some(job)) = (old_job, new_job) else return true
    rule(was, job)
  })
}

inline fn Change.has_timetable(self) -> Bool {
  @after.machines.all_new_values(@before.machines, it => it.room, room => @after.rooms.has(room))
    and @after.rooms.all_changes(@before.rooms, (_, _, room) => room is not none)
}

inline fn Change.goes_forward(self) -> Bool {
  @all_edited_jobs((was, job) => {
    if job.progress.uploaded == was.progress.uploaded { return job.checkpoint == was.checkpoint }
    job.progress.uploaded > was.progress.uploaded and job.checkpoint is not none
  })
}

inline fn Change.stays_filled(self) -> Bool {
  @all_edited_jobs((was, job) => {
    (was.checkpoint?.blob.size else 0) == 0 or (job.checkpoint?.blob.size else 0) > 0
  })
}

// Whatever ends a run has to have a reason, and a Move exists only if restarting is sooner.
inline fn Change.leaves_for_reason(self) -> Bool {
  @all_edited_jobs((was, job) => {
    held = was.progress.current() else return true
    run = job.progress.runs.get(was.progress.runs.size - 1) else return false
    run.machine == held.machine and match run.ending {
      none | some(:gave_up(_)) => true
      some(:moved(_)) => job.progress.runs.size > was.progress.runs.size
      some(:finished) => job.progress.is_finished()
      some(:retired) => not @after.machines.has(held.machine)
    }
  })
}

inline fn Change.by_holder(self) -> Bool {
  @all_edited_jobs((was, job) => {
    is_untouched = job.progress.uploaded == was.progress.uploaded
      and job.progress.runs.count(run => run.was_given_up())
        == was.progress.runs.count(run => run.was_given_up())
    is_untouched or (was.progress.current() is some(run) and @machine == run.machine)
  })
}

inline fn Change.by_runner(self) -> Bool {
  @after.jobs.all_changes(@before.jobs, (_, old_job, new_job) => {
    job = new_job else return true
    was = old_job else return job.progress.runs.is_empty()
    changes_only_own_runs(was.progress.runs, job.progress.runs, @machine)
  })
}

// Anyone but its own machine can only end a run, by retiring that machine or by taking the job over
// in the same change.
fn changes_only_own_runs(before: [Run], after: [Run], caller: Text?) -> Bool {
  every i, run in after {
    caller == run.machine
      or (i < before.size
        and run == Run { ..before[i], ending: run.ending }
        and (run.ending == before[i].ending
          or run.ending is some(:retired)
          or (run.ending is some(:moved(_)) and after.size > before.size)))
  }
}

inline fn Change.stays_on_record(self) -> Bool {
  @all_edited_jobs((was, job) => keeps_record(was.progress.runs, job.progress.runs))
}

// No run is dropped or reopened, and a unit leaves a machine's disk only by being counted as lost.
pub fn keeps_record(before: [Run], after: [Run]) -> Bool {
  every i, was in before {
    after.get(i) is some(run)
      and (run.machine == was.machine and run.started_at == was.started_at and run.from == was.from)
      and (was.ending is none or (run.ending == was.ending and run.uploaded == was.uploaded))
      and run.forgotten >= i128(was.forgotten) + max(was.saved - run.saved, 0)
  }
}

inline fn Change.as_submitted(self) -> Bool { @all_edited_jobs(is_same_job) }

pub fn is_same_job(was: Job, job: Job) -> Bool {
  job.owner == was.owner
    and job.title == was.title
    and job.command == was.command
    and job.seconds_per_unit == was.seconds_per_unit
    and job.checkpoint_bytes == was.checkpoint_bytes
    and job.progress.units == was.progress.units
}

inline fn Change.only_retries(self) -> Bool {
  @all_edited_jobs((was, job) => {
    if not is_retry(was, job) { return true }
    was.has_failed()
      and job.progress.runs_before_retry == was.progress.runs.size
      and job.progress.runs == was.progress.runs
      and job.checkpoint == was.checkpoint
  })
}

fn is_retry(was: Job, job: Job) -> Bool {
  job.progress.runs_before_retry != was.progress.runs_before_retry
}

// A move adds no machine, and a lowered limit takes none away.
inline fn Change.within_limit(self) -> Bool {
  @after.jobs.all_changes(@before.jobs, (_, _, new_job) => {
    job = new_job else return true
    most = @after.limits.get(job.owner) else return true
    @after.machines_of(job.owner) <= max(most, @before.machines_of(job.owner))
  })
}

inline fn Change.by_its_owner(self, tx: Tx) -> Bool {
  @after.jobs.all_changes(@before.jobs, (_, old_job, new_job) => match (old_job, new_job) {
    (none, some(job)) => tx.user_id == Role.researcher.caller_id(job.owner)
    (some(was), some(job)) if not is_retry(was, job) => true
    (some(was), _) =>
      tx.user_id == Role.researcher.caller_id(was.owner) or tx.role == Role.admin.rank
    else => true
  })
}

inline fn Change.within_quota(self) -> Bool {
  @after.jobs.all_new_values(
    @before.jobs,
    job => job.owner,
    owner => {
      @after.jobs.count_by(it => it.owner, owner) <= max_jobs_per_researcher
    },
  )
}

inline fn Change.calendar_by_admin(self, tx: Tx) -> Bool {
  @after.calendar.all_changes(@before.calendar, (_, _, _) => tx.role == Role.admin.rank)
}

inline fn Change.limits_by_admin(self, tx: Tx) -> Bool {
  @after.limits.all_changes(@before.limits, (_, _, _) => tx.role == Role.admin.rank)
}
