// A job's progress, and the runs that made it. A job is a row of units that are done in order, and
// a run is one machine's turn at it. Only this module can change either.
import json { Json }
import server/store
import ./move { Move }

pub type Units = Int where 0 <= it <= 1_000_000

pub type Reason = Text where it.size <= 1_000
pub data GiveUp is Json { reason: Reason }

pub type Ending = finished | moved(Move) | gave_up(GiveUp) | retired
pub Ending is Json { tag = :member("kind") }

pub data Run {
  machine: Text,
  started_at: Moment,
  // The run is credited with the units from `from` up to `uploaded`.
  from: Units,
  uploaded: Units,
  uploaded_at: Moment,  // It's `started_at` until the first upload.
  // How far the machine has got on its own disk, or will have once it downloads the checkpoint.
  saved: Units,
  needs_download: Bool,
  forgotten: Int = 0,         // Units that the machine had saved, and later no longer had.
  has_no_room: Bool = false,  // An upload was over its researcher's limit, and none has fit since.
  ending: Ending? = none,
  given_up_at: Moment? = none,  // An older build's give-ups have no time.
} where from <= uploaded <= saved

pub fn Run.was_given_up(self) -> Bool { @ending is some(:gave_up(_)) }

// Returns the units that only the machine has.
pub fn Run.unsent(self) -> Int { @saved - @uploaded }

// Returns the units of this run's work that have to be done again.
pub fn Run.lost(self) -> Int {
  @forgotten + if @ending is none { 0 } else { @unsent() }
}

// All that a machine is known to have done in a run, whether or not that came to anything.
pub spec fn worked(run: Run) -> Int { run.saved - run.from + run.forgotten }

// Work is lost if it wasn't uploaded, unless the job's machine has it on its disk.
pub spec fn wasted(run: Run) -> Int {
  kept_until = if run.ending is none { run.saved } else { run.uploaded }
  worked(run) - (kept_until - run.from)
}

// Whether `run` is `was`, once its machine has said how many units are on its disk. Whatever has
// gone from the disk is lost. So is any new work on a run that has ended.
pub spec fn has_heard(was: Run, run: Run, on_disk: Int) -> Bool {
  run.uploaded == was.uploaded
    and worked(run) == worked(was) + max(on_disk - was.saved, 0)
    and if was.ending is none {
      run.saved == max(on_disk, was.uploaded) and run.needs_download == (on_disk < was.uploaded)
    } else {
      run.forgotten == was.forgotten
    }
}

pub spec fn same_but_for_save(was: Run, run: Run) -> Bool {
  run
    == Run { ..was, saved: run.saved, forgotten: run.forgotten, needs_download: run.needs_download }
}

// Runs are numbered from 1. A machine names its run in each check-in and upload, so one that comes
// late can't be taken for a newer run's.
pub type Progress {
  pub readonly units: Units,
  pub readonly uploaded: Units = 0,
  pub readonly runs: List<Run> = [],
  pub readonly runs_before_retry: Size = 0,  // Give-ups in these no longer count.
}
  claim @uploaded <= @units and @uploaded == (@runs.last()?.uploaded else 0)
  // Each run begins where the uploads before it ended, and only once the last has ended.
  claim @runs.is_empty() or @runs[0].from == 0
  claim every i in 1..@runs.size {
    @runs[i].from == @runs[i - 1].uploaded and @runs[i - 1].ending is not none
  }
  claim every run in @runs { run.saved <= @units }
  claim @runs_before_retry <= @runs.size
  claim every method { @uploaded >= old @uploaded and @units == old @units }

pub Progress is store.Row

pub fn Progress.new(units: Units) -> Progress { Progress { units } }

pub fn Progress.is_finished(self) -> Bool { @uploaded == @units }

// Returns the run that has the job now.
pub fn Progress.current(self) -> Run? {
  run = try @runs.last()
  if run.ending is none { copy run } else { none }
}

pub fn Progress.is_held_by(self, machine: Str, number: Int) -> Bool {
  number == @runs.size
    and @runs.last() is some(run)
    and run.ending is none
    and run.machine == machine
}

// Returns whether a run is this machine's, even if it has ended.
pub fn Progress.was_run_by(self, machine: Str, number: Int) -> Bool {
  1 <= number <= @runs.size and @runs[number - 1].machine == machine
}

pub fn Progress.lost(self) -> Int {
  claim result == @runs.sum(wasted)

  @runs.sum(run => run.lost())
}

// Gives the job to a machine, which goes on from the uploaded progress.
pub fn Progress.start(edit self, machine: Str, now: Moment) {
  require @current() is none and not @is_finished()
  claim @runs.sum(worked) == (old @runs).sum(worked)

  @runs.push(Run {
    machine,
    started_at: now,
    from: @uploaded,
    uploaded: @uploaded,
    uploaded_at: now,
    saved: @uploaded,
    needs_download: @uploaded > 0,
  })
}

// Takes an unfinished job from its machine, whose unsent work is lost.
pub fn Progress.release(edit self, take ending: Ending) {
  require @current() is not none and ending is not :finished
  claim @runs.sum(wasted) == (old @runs).sum(wasted) + (old @runs)[@runs.size - 1].unsent()
  claim every i, run in @runs {
    run == if i == @runs.size - 1 { Run { ..(old @runs)[i], ending } } else { (old @runs)[i] }
  }

  @runs[@runs.size - 1].ending = ending
}

// Releases the job and notes the time, from which its machine has to wait.
pub fn Progress.give_up(edit self, take why: GiveUp, now: Moment) {
  require @current() is not none

  @release(:gave_up(why))
  @runs[@runs.size - 1].given_up_at = now
}

pub fn Progress.runs_since_retry(self) -> [Run] { @runs[@runs_before_retry..] }

// Lets the give-ups so far stop counting. The runs stay on record, with all that they did and lost.
pub fn Progress.retry(edit self) { @runs_before_retry = @runs.size }

// Records what a machine has on its own disk. If its run has ended, this only shows that more work
// was lost than we knew of.
pub fn Progress.record_save(edit self, machine: Str, number: Int, saved: Units) {
  require saved <= @units
  claim @uploaded == old @uploaded and @runs.size == old @runs.size
  claim @runs.count(run => run.was_given_up()) == (old @runs).count(run => run.was_given_up())
  claim every i, run in @runs { same_but_for_save((old @runs)[i], run) }
  claim every i, run in @runs {
    if i == number - 1 and run.machine == machine {
      has_heard((old @runs)[i], run, saved)
    } else {
      run == (old @runs)[i]
    }
  }

  if not @was_run_by(machine, number) { return }
  edit run = @runs[number - 1]
  if run.ending is not none {
    run.saved = max(run.saved, saved)
    return
  }

  resumes_from = max(saved, run.uploaded)
  if resumes_from < run.saved { run.forgotten += run.saved - resumes_from }
  run.saved = resumes_from
  run.needs_download = saved < run.uploaded
}

pub type Refusal = not_your_run | not_ahead | too_many_units

// Says why a machine may not upload a checkpoint of the job's first `units` units.
pub fn Progress.upload_refusal(self, machine: Str, number: Int, units: Units) -> Refusal? {
  if not @is_held_by(machine, number) { return :not_your_run }
  if units <= @uploaded { return :not_ahead }
  if units > @units { return :too_many_units }
  none
}

pub fn Progress.record_upload(edit self, machine: Str, number: Int, units: Units, now: Moment) {
  claim succeeds == ((old self).is_held_by(machine, number) and old @uploaded < units <= @units)
  claim if succeeds { @uploaded == units } else { identical(self, old self) }
  claim @runs.sum(wasted) == (old @runs).sum(wasted)

  if @upload_refusal(machine, number, units) is some(refusal) { fail refusal }
  edit run = @runs[number - 1]
  run.saved = max(run.saved, units)
  run.uploaded = units
  run.uploaded_at = now
  run.needs_download = false
  run.has_no_room = false
  if units == @units { run.ending = :finished }
  @uploaded = units
}

// Notes that an upload was refused for the researcher's limit, unless it has been overtaken since.
pub fn Progress.record_no_room(edit self, machine: Str, number: Int, units: Units) {
  if @upload_refusal(machine, number, units) is none { @runs[number - 1].has_no_room = true }
}

spec fn times_credited(runs: [Run], unit: Int) -> Int {
  runs.count(run => run.from <= unit < run.uploaded)
}

// Each unit that counts toward completion is credited to exactly one run, and no other unit is.
pub proof fn each_unit_counts_once(progress: Progress, unit: Int) {
  claim times_credited(progress.runs, unit) == if 0 <= unit < progress.uploaded { 1 } else { 0 }

  chain_credits_once(progress.runs, unit)
}

proof fn chain_credits_once(runs: [Run], unit: Int) {
  require runs.is_empty() or runs[0].from == 0
  require every i in 1..runs.size { runs[i].from == runs[i - 1].uploaded }
  claim times_credited(runs, unit) == if 0 <= unit < (runs.last()?.uploaded else 0) { 1 } else { 0 }

  if not runs.is_empty() { chain_credits_once(runs[..runs.size - 1], unit) }
}

// Each unit that was worked is either uploaded, or on the disk of the job's machine, or lost.
pub proof fn all_work_is_accounted_for(progress: Progress) {
  claim progress.runs.sum(worked)
    == progress.uploaded + (progress.current()?.unsent() else 0) + progress.runs.sum(wasted)

  chain_adds_up(progress.runs)
}

proof fn chain_adds_up(runs: [Run]) {
  require runs.is_empty() or runs[0].from == 0
  require every i in 1..runs.size {
    runs[i].from == runs[i - 1].uploaded and runs[i - 1].ending is not none
  }

  claim runs.sum(worked) - runs.sum(wasted) == match runs.last() {
    some(run) => if run.ending is none { run.saved } else { run.uploaded }
    none => 0
  }

  if not runs.is_empty() { chain_adds_up(runs[..runs.size - 1]) }
}
