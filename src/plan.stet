// What a machine says when it checks in, and what it's told to do.
import json { Json }
import ./progress { Units }

pub data LocalSave { job: Text, run: Int, units: Units }

pub data CheckIn {
  saved: LocalSave? = none,  // None means that its disk has no progress on any job.
  in_use: Bool = false,      // Someone is at the keyboard.
  restarted: Bool = false,   // It has been off since it last checked in.
}

pub CheckIn is Json

pub data RunOrder {
  job: Text,
  run: Int,
  command: Text,
  units: Int,
  resume_from: Int,
  download: Bool,  // The machine first has to fetch the uploaded checkpoint.
  stop_at: Moment,
  upload_at: Moment?,  // when to start uploading its newest save
}

pub type Obstacle = class | in_use

// The machine keeps its job and its local save, but may not run now.
pub data Pause { job: Text, run: Int, reason: Obstacle }

// A machine that's told `idle`, or the number of another run, can discard its local save.
pub type Plan = run(RunOrder) | pause(Pause) | idle
pub Plan is Json { tag = :member("action") }
