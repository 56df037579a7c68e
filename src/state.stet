// The stored data, and the rules that every change to it has to pass.
part state_rules

import error
import server/saved_state { Tx }
import server/store
import ./access { Role }
import ./calendar { periods_for, Calendar, Period }
import ./hardware { Hardware }
import ./history { History }
import ./job { Job }
import ./presence { Presence }
import ./progress { Run }
import ./timetable { Timetable }

const name_characters = ascii_set("abcdefghijklmnopqrstuvwxyz0123456789-_")

pub type Name = Text
  where 1 <= it.size <= 64 and it.bytes.all(byte => name_characters.has(byte)),
    "must be 1 to 64 lower-case letters, digits, - or _"

pub data Room { classes: Timetable }

pub data Machine { room: Text, hardware: Hardware, presence: Presence? = none }

// Only a token's hash is stored.
pub data Key { hash: Text, rank: Int }
pub data KeyIndexes { hash: store.Index<Text> }

KeyIndexes is store.Indexes<Text, Key> {
  fn add_keys(edit self, _caller_id: Text, key: Key) { @hash.add_unique(key.hash) }
}

pub data JobIndexes {
  owner: store.Index<Text>,
  machine: store.Index<Text>,
  open: store.Index<Bool>,
  given_up_by: store.Index<Text>,
  held_for: store.Index<Text>,  // its owner, while a machine has it
}

JobIndexes is store.Indexes<Text, Job> {
  fn add_keys(edit self, _id: Text, job: Job) {
    // A proof can't see past the loop, so it needs these to know what each index finds.
    claim every key: Text {
      @owner.has(key) == ((old @owner).has(key) or key == job.owner)
    }

    claim every key: Bool {
      @open.has(key) == ((old @open).has(key) or key == job.is_open())
    }

    claim every key: Text {
      @machine.has(key) == ((old @machine).has(key) or job.progress.current()?.machine == key)
    }

    claim every key: Text {
      @given_up_by.has(key) == ((old @given_up_by).has(key) or job.was_given_up_by(key))
    }

    claim every key: Text {
      @held_for.has(key)
        == ((old @held_for).has(key) or (key == job.owner and job.progress.current() is not none))
    }

    @owner.add(job.owner)
    @open.add(job.is_open())
    for run in job.progress.runs_since_retry() {
      if run.was_given_up() { @given_up_by.add(run.machine) }
    }

    if job.progress.current() is some(run) {
      @machine.add_unique(run.machine)  // A machine has one job at a time.
      @held_for.add(job.owner)
    }
  }
}

const max_jobs_per_researcher = 1_000
pub const max_entries = 200

pub type MaxMachines = Int where 1 <= it <= 1_000

pub type State {
  pub keys: store.Table<Text, Key, store.InMemory, KeyIndexes> = store.Table(),  // by caller's id
  pub rooms: store.Table<Text, Room> = store.Table(),                            // by name
  pub machines: store.Table<Text, Machine> = store.Table(),                      // by name
  // These are apart from the machines, whose rows are written again at every check-in.
  pub histories: store.Table<Text, History> = store.Table(),
  pub jobs: store.Table<Text, Job, store.InMemory, JobIndexes> = store.Table(),  // oldest first
  pub calendar: Calendar = store.Table(),                                        // by name
  pub limits: store.Table<Text, MaxMachines> = store.Table(),                    // by researcher
  // The last time that the server is known to have been able to tell which machines were silent.
  pub watched_until: Moment? = none,
}

pub State is store.Tables

pub const database = saved_state.Database<State>.new()

pub fn State.classes_for(self, machine: Machine) -> Timetable {
  room = @rooms.get(machine.room) else panic("a machine's room has a timetable")
  room.classes
}

pub fn State.periods_for(self, machine: Machine) -> List<Period> {
  periods_for(@calendar, machine.room)
}

// Returns the job that a machine has, with its id.
pub fn State.job_on(self, machine: Str) -> (Text, Job)? { @jobs.find(it => it.machine, machine) }

// Returns how many of a researcher's jobs are running, or waiting for their machine.
pub fn State.machines_of(self, researcher: Str) -> Int {
  @jobs.count_by(it => it.held_for, researcher)
}

// A limit that has been lowered may be less than the machines that the researcher has.
pub fn State.is_at_limit(self, researcher: Str) -> Bool {
  @limits.get(researcher) is some(most) and @machines_of(researcher) >= most
}

pub State is saved_state.Stored {
  keeps_files = true

  // A key may be revoked while a request that used it is still running.
  fn check_caller(self, user: saved_state.AppUser, _now: Moment) {
    hash = user.key_hash else return
    if @keys.get(user.id)?.hash != hash { fail error.new(401, code: "key_revoked") }
  }

  // state_rules.stet has the function that tests each rule.
  fn rules(before: State, after: State, edit tx: Tx) {
    // A new table won't compile until it's listed here. Give it a rule if it needs one.
    State {
      keys: _,
      rooms: _,
      machines: _,
      histories: _,
      jobs: _,
      calendar: _,
      limits: _,
      watched_until: _,
    } = after

    change = Change { before, after, machine: access.calling_machine(tx) }

    // It's proved that no route can break these.
    timetable = tx.keeps_rule("a machine's room has a timetable", change.has_timetable())
    proved require timetable

    forward = tx.keeps_rule("uploaded progress never goes backward", change.goes_forward())
    proved require forward

    filled = tx.keeps_rule("an empty file never replaces one that isn't", change.stays_filled())
    proved require filled

    reason = tx.keeps_rule("a job leaves its machine only for a reason", change.leaves_for_reason())
    proved require reason

    held = tx.keeps_rule("only a job's machine uploads to it, or gives it up", change.by_holder())
    proved require held

    own = tx.keeps_rule("only a run's machine begins it, or reports on it", change.by_runner())
    proved require own

    record = tx.keeps_rule("work that was reported stays on record", change.stays_on_record())
    proved require record

    same = tx.keeps_rule("a job keeps its owner and its description", change.as_submitted())
    proved require same

    retry = tx.keeps_rule("only a failed job is retried, with all its work", change.only_retries())
    proved require retry

    limit = tx.keeps_rule("nobody is given more machines than their limit", change.within_limit())
    proved require limit

    // These are only checked. A change that breaks one is refused, and saves nothing.
    tx.guard_rule(
      "only its owner adds a job, or they or an administrator remove or retry it",
      change.by_its_owner(tx),
    )
    tx.guard_rule(
      "a researcher's jobs are limited",
      change.within_quota(),
      message: "Remove some jobs first.",
    )
    tx.guard_rule("only an administrator changes the calendar", change.calendar_by_admin(tx))
    tx.guard_rule("the calendar's entries are limited", after.calendar.size() <= max_entries)
    tx.guard_rule("only an administrator changes a researcher's limit", change.limits_by_admin(tx))
  }
}
