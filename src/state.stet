// The stored data, and the rules that every change to it has to pass.
import error
import server/saved_state
import server/store
import ./access { Role }
import ./calendar { periods_for, Calendar, Period }
import ./hardware { Hardware }
import ./history { History }
import ./job { Job }
import ./presence { Presence }
import ./progress { Run }
import ./timetable { Timetable }

const name_characters = ascii_set("abcdefghijklmnopqrstuvwxyz0123456789-_")

pub type Name = Text
  where 1 <= it.size <= 64 and it.bytes.all(byte => name_characters.has(byte)),
    "must be 1 to 64 lower-case letters, digits, - or _"

pub data Room { classes: Timetable }

pub data Machine { room: Text, hardware: Hardware, presence: Presence? = none }

// Only a token's hash is stored.
pub data Key { hash: Text, rank: Int }
pub data KeyIndexes { hash: store.Index<Text> }

KeyIndexes is store.Indexes<Text, Key> {
  fn add_keys(edit self, _caller_id: Text, key: Key) { @hash.add_unique(key.hash) }
}

pub data JobIndexes {
  owner: store.Index<Text>,
  machine: store.Index<Text>,
  open: store.Index<Bool>,
  given_up_by: store.Index<Text>,
  held_for: store.Index<Text>,  // its owner, while a machine has it
}

JobIndexes is store.Indexes<Text, Job> {
  fn add_keys(edit self, _id: Text, job: Job) {
    // A proof can't see past the loop, so it needs these to know what each index finds.
    claim every key: Text {
      @owner.has(key) == ((old @owner).has(key) or key == job.owner)
    }

    claim every key: Bool {
      @open.has(key) == ((old @open).has(key) or key == job.is_open())
    }

    claim every key: Text {
      @machine.has(key) == ((old @machine).has(key) or job.progress.current()?.machine == key)
    }

    claim every key: Text {
      @given_up_by.has(key) == ((old @given_up_by).has(key) or job.was_given_up_by(key))
    }

    claim every key: Text {
      @held_for.has(key)
        == ((old @held_for).has(key) or (key == job.owner and job.progress.current() is not none))
    }

    @owner.add(job.owner)
    @open.add(job.is_open())
    for run in job.progress.runs_since_retry() {
      if run.was_given_up() { @given_up_by.add(run.machine) }
    }

    if job.progress.current() is some(run) {
      @machine.add_unique(run.machine)  // A machine has one job at a time.
      @held_for.add(job.owner)
    }
  }
}

const max_jobs_per_researcher = 1_000
pub const max_entries = 200

pub type MaxMachines = Int where 1 <= it <= 1_000

pub type State {
  pub keys: store.Table<Text, Key, store.InMemory, KeyIndexes> = store.Table(),  // by caller's id
  pub rooms: store.Table<Text, Room> = store.Table(),                            // by name
  pub machines: store.Table<Text, Machine> = store.Table(),                      // by name
  // These are apart from the machines, whose rows are written again at every check-in.
  pub histories: store.Table<Text, History> = store.Table(),
  pub jobs: store.Table<Text, Job, store.InMemory, JobIndexes> = store.Table(),  // oldest first
  pub calendar: Calendar = store.Table(),                                        // by name
  pub limits: store.Table<Text, MaxMachines> = store.Table(),                    // by researcher
  // The last time that the server is known to have been able to tell which machines were silent.
  pub watched_until: Moment? = none,
}

pub State is store.Tables

pub const database = saved_state.Database<State>.new()

pub fn State.classes_for(self, machine: Machine) -> Timetable {
  room = @rooms.get(machine.room) else panic("a machine's room has a timetable")
  room.classes
}

pub fn State.periods_for(self, machine: Machine) -> List<Period> {
  periods_for(@calendar, machine.room)
}

// Returns the job that a machine has, with its id.
pub fn State.job_on(self, machine: Str) -> (Text, Job)? { @jobs.find(it => it.machine, machine) }

// Returns how many of a researcher's jobs are running, or waiting for their machine.
pub fn State.machines_of(self, researcher: Str) -> Int {
  @jobs.count_by(it => it.held_for, researcher)
}

// A limit that has been lowered may be less than the machines that the researcher has.
pub fn State.is_at_limit(self, researcher: Str) -> Bool {
  @limits.get(researcher) is some(most) and @machines_of(researcher) >= most
}

// Anyone but its own machine can only end a run, by retiring that machine or by taking the job over
// in the same change.
fn changes_only_own_runs(before: [Run], after: [Run], caller: Text?) -> Bool {
  every i, run in after {
    caller == run.machine
      or (i < before.size
        and run == Run { ..before[i], ending: run.ending }
        and (run.ending == before[i].ending
          or run.ending is some(:retired)
          or (run.ending is some(:moved(_)) and after.size > before.size)))
  }
}

// No run is dropped or reopened, and a unit leaves a machine's disk only by being counted as lost.
pub fn keeps_record(before: [Run], after: [Run]) -> Bool {
  every i, was in before {
    after.get(i) is some(run)
      and (run.machine == was.machine and run.started_at == was.started_at and run.from == was.from)
      and (was.ending is none or (run.ending == was.ending and run.uploaded == was.uploaded))
      and run.forgotten >= i128(was.forgotten) + max(was.saved - run.saved, 0)
  }
}

pub fn is_same_job(was: Job, job: Job) -> Bool {
  job.owner == was.owner
    and job.title == was.title
    and job.command == was.command
    and job.seconds_per_unit == was.seconds_per_unit
    and job.checkpoint_bytes == was.checkpoint_bytes
    and job.progress.units == was.progress.units
}

fn is_retry(was: Job, job: Job) -> Bool {
  job.progress.runs_before_retry != was.progress.runs_before_retry
}

pub State is saved_state.Stored {
  keeps_files = true

  // A key may be revoked while a request that used it is still running.
  fn check_caller(self, user: saved_state.AppUser, _now: Moment) {
    hash = user.key_hash else return
    if @keys.get(user.id)?.hash != hash { fail error.new(401, code: "key_revoked") }
  }

  fn rules(before: State, after: State, edit tx: saved_state.Tx) {
    // A new table won't compile until it's listed here. Give it a rule, or write `name: _`.
    State { keys: _, rooms, machines, histories: _, jobs, calendar, limits, watched_until: _ } =
      after

    has_timetable = machines.all_new_values(before.machines, it => it.room, room => rooms.has(room))
      and rooms.all_changes(before.rooms, (_, _, room) => room is not none)

    kept_timetable = tx.keeps_rule("a machine's room has a timetable", has_timetable)
    proved require kept_timetable

    goes_forward = jobs.all_changes(before.jobs, (_, old_job, new_job) => {
      (some(was), some(job)) = (old_job, new_job) else return true
      if job.progress.uploaded == was.progress.uploaded { return job.checkpoint == was.checkpoint }
      job.progress.uploaded > was.progress.uploaded and job.checkpoint is not none
    })

    kept_forward = tx.keeps_rule("uploaded progress never goes backward", goes_forward)
    proved require kept_forward

    stays_filled = jobs.all_changes(before.jobs, (_, old_job, new_job) => {
      (some(was), some(job)) = (old_job, new_job) else return true
      (was.checkpoint?.blob.size else 0) == 0 or (job.checkpoint?.blob.size else 0) > 0
    })

    kept_filled = tx.keeps_rule("an empty file never replaces one that isn't", stays_filled)
    proved require kept_filled

    // Whatever ends a run has to have a reason, and a Move exists only if restarting is sooner.
    moves_for_reason = jobs.all_changes(before.jobs, (_, old_job, new_job) => {
      (some(was), some(job)) = (old_job, new_job) else return true
      held = was.progress.current() else return true
      run = job.progress.runs.get(was.progress.runs.size - 1) else return false
      run.machine == held.machine and match run.ending {
        none | some(:gave_up(_)) => true
        some(:moved(_)) => job.progress.runs.size > was.progress.runs.size
        some(:finished) => job.progress.is_finished()
        some(:retired) => not machines.has(held.machine)
      }
    })

    kept_reason = tx.keeps_rule("a job leaves its machine only for a reason", moves_for_reason)
    proved require kept_reason

    calling_machine = access.calling_machine(tx)
    by_its_machine = jobs.all_changes(before.jobs, (_, old_job, new_job) => {
      (some(was), some(job)) = (old_job, new_job) else return true
      is_untouched = job.progress.uploaded == was.progress.uploaded
        and job.progress.runs.count(run => run.was_given_up())
          == was.progress.runs.count(run => run.was_given_up())
      is_untouched or (was.progress.current() is some(run) and calling_machine == run.machine)
    })

    kept_by_machine =
      tx.keeps_rule("only a job's machine uploads to it, or gives it up", by_its_machine)
    proved require kept_by_machine

    own_runs_only = jobs.all_changes(before.jobs, (_, old_job, new_job) => {
      job = new_job else return true
      was = old_job else return job.progress.runs.is_empty()
      changes_only_own_runs(was.progress.runs, job.progress.runs, calling_machine)
    })

    kept_own_runs = tx.keeps_rule("only a run's machine begins it, or reports on it", own_runs_only)
    proved require kept_own_runs

    stays_on_record = jobs.all_changes(before.jobs, (_, old_job, new_job) => {
      (some(was), some(job)) = (old_job, new_job) else return true
      keeps_record(was.progress.runs, job.progress.runs)
    })

    kept_record = tx.keeps_rule("work that was reported stays on record", stays_on_record)
    proved require kept_record

    as_submitted = jobs.all_changes(before.jobs, (_, old_job, new_job) => {
      (some(was), some(job)) = (old_job, new_job) else return true
      is_same_job(was, job)
    })

    kept_as_submitted = tx.keeps_rule("a job keeps its owner and its description", as_submitted)
    proved require kept_as_submitted

    only_retries = jobs.all_changes(before.jobs, (_, old_job, new_job) => {
      (some(was), some(job)) = (old_job, new_job) else return true
      if not is_retry(was, job) { return true }
      was.has_failed()
        and job.progress.runs_before_retry == was.progress.runs.size
        and job.progress.runs == was.progress.runs
        and job.checkpoint == was.checkpoint
    })

    kept_retry = tx.keeps_rule("only a failed job is retried, with all its work", only_retries)
    proved require kept_retry

    by_its_owner = jobs.all_changes(before.jobs, (_, old_job, new_job) => match (old_job, new_job) {
      (none, some(job)) => tx.user_id == Role.researcher.caller_id(job.owner)
      (some(was), some(job)) if not is_retry(was, job) => true
      (some(was), _) =>
        tx.user_id == Role.researcher.caller_id(was.owner) or tx.role == Role.admin.rank
      else => true
    })

    tx.guard_rule(
      "only its owner adds a job, or they or an administrator remove or retry it",
      by_its_owner,
    )

    within_quota = jobs.all_new_values(
      before.jobs,
      job => job.owner,
      owner => {
        jobs.count_by(it => it.owner, owner) <= max_jobs_per_researcher
      },
    )

    tx.guard_rule(
      "a researcher's jobs are limited",
      within_quota,
      message: "Remove some jobs first.",
    )

    by_admin = calendar.all_changes(before.calendar, (_, _, _) => tx.role == Role.admin.rank)
    tx.guard_rule("only an administrator changes the calendar", by_admin)
    tx.guard_rule("the calendar's entries are limited", calendar.size() <= max_entries)

    // A move adds no machine, and a lowered limit takes none away.
    within_limit = jobs.all_changes(before.jobs, (_, _, new_job) => {
      job = new_job else return true
      most = limits.get(job.owner) else return true
      after.machines_of(job.owner) <= max(most, before.machines_of(job.owner))
    })

    kept_limit = tx.keeps_rule("nobody is given more machines than their limit", within_limit)
    proved require kept_limit

    set_by_admin = limits.all_changes(before.limits, (_, _, _) => tx.role == Role.admin.rank)
    tx.guard_rule("only an administrator changes a researcher's limit", set_by_admin)
  }
}
