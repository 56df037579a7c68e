// A researcher's job.
import server/attachments
import ./progress { Progress }

pub const max_checkpoint_bytes = 1 << 30

pub type Title = Text where 1 <= it.size <= 200
pub type Command = Text where 1 <= it.size <= 4_000
pub type SecondsPerUnit = Int where 1 <= it <= 86_400
pub type CheckpointSize = Int where 0 <= it <= max_checkpoint_bytes

pub data Job {
  owner: Text,
  title: Title,
  command: Command,                  // The server only passes this on.
  seconds_per_unit: SecondsPerUnit,  // on an ordinary machine
  checkpoint_bytes: CheckpointSize,
  progress: Progress,
  checkpoint: attachments.File? = none,  // the one with `progress.uploaded` units
}

// A give-up may be the machine's own fault, so a job fails only after a few.
const max_give_ups = 3

pub fn Job.give_ups(self) -> Int {
  @progress.runs_since_retry().count(run => run.was_given_up())
}

pub fn Job.has_failed(self) -> Bool { @give_ups() >= max_give_ups }

pub fn Job.was_given_up_by(self, machine: Str) -> Bool {
  @progress.runs_since_retry().any(run => run.machine == machine and run.was_given_up())
}

// A broken machine gives up whatever it's given, so it waits before it's given another job of the
// same researcher's.
const wait_after_give_up = 1h

// The clock may have been set back since the give-up, a little or by years.
pub fn Job.was_just_given_up_by(self, machine: Str, now: Moment) -> Bool {
  @progress.runs_since_retry().any(run => {
    run.machine == machine
      and run.was_given_up()
      and run.given_up_at is some(at)
      and -wait_after_give_up < now - at < wait_after_give_up
  })
}

// Returns whether there's still work for machines to do.
pub fn Job.is_open(self) -> Bool { not @progress.is_finished() and not @has_failed() }

// Returns the size to expect of a checkpoint, which is the researcher's guess until there is one.
pub fn Job.transfer_bytes(self) -> Int { @checkpoint?.blob.size else @checkpoint_bytes }

// A power cut can leave a save empty, so an empty file is believed only of a job that has never
// been said or seen to have more.
pub fn Job.may_upload_nothing(self) -> Bool { @checkpoint_bytes == 0 and @transfer_bytes() == 0 }
