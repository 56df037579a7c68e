// What the two forecasts behind a move are, worded from NOTES.md for the claims in dispatch.stet.
// This reads the stored rows itself, so that the code can't pick the wrong machine, link, size or
// count unnoticed. It shares `History.outlook`, `Outlook.expected_return`, `Work.can_begin` and
// `Work.finish` with the code, and those are only tested. It shares `periods_for` too, which is
// proved against the calendar's rows.
import ./calendar { periods_for }
import ./calendar_spec { is_class_time }
import ./forecast { Work }
import ./hardware { Hardware }
import ./history { History, Outlook }
import ./job { Job }
import ./presence { Presence, Times, Viewpoint }
import ./progress { Run }
import ./state { Machine, State }

// The work that's left after `done` units.
pub spec fn work_left(
  job: Job,
  done: Int,
  downloads: Bool,
  hardware: Hardware,
  uptime: Int,
) -> Work {
  bytes = if job.checkpoint is some(file) { file.blob.size } else { job.checkpoint_bytes }
  transfer = 1m + 1s * (bytes * 5).ceil_div(hardware.link_bytes_per_second * 4)
  Work {
    download: if downloads { transfer } else { 0s },
    units: job.progress.units - done,
    unit_time: 1s * job.seconds_per_unit * 100 * 100 / (hardware.speed_percent * uptime),
    upload: transfer,
  }
}

// What was known of a machine when it was last free, under the timetable and calendar as they
// stand.
pub spec fn learned(state: State, name: Str) -> Outlook? {
  machine = try state.machines.row(name)
  room = try state.rooms.row(machine.room)
  left_at = if machine.presence is some(presence) { presence.last_free } else { Moment.epoch() }
  history = state.histories.row(name) else History { watched_since: left_at }
  history.outlook(room.classes, periods_for(state.calendar, machine.room), left_at)
}

// When a machine would finish a job from its uploaded progress, or none if it can't begin now.
pub spec fn finish_by_restarting(state: State, job: Job, name: Str, now: Moment) -> Moment? {
  machine = try state.machines.row(name)
  outlook = try learned(state, name)
  uploaded = job.progress.uploaded
  work = work_left(job, uploaded, uploaded > 0, machine.hardware, outlook.uptime)
  if work.can_begin(outlook.schedule, now) { work.finish(outlook.schedule, now) } else { none }
}

// Whether a student is at the machine, or it hasn't been heard from and has no excuse.
spec fn is_missing(presence: Presence, viewpoint: Viewpoint) -> Bool {
  presence.is_in_use or (viewpoint.now - presence.last_seen > 3m and not viewpoint.excuses_silence)
}

// Silence is excused for three minutes after the server starts.
pub spec fn as_seen_by_server(times: Times) -> Viewpoint {
  was_listening = times.now < times.up_since or times.now > times.up_since + 3m
  Viewpoint { now: times.now, excuses_silence: not was_listening }
}

// A machine's check-ins excuse it too, for three minutes after it ends a silence of its own.
pub spec fn as_seen_by(state: State, name: Str, times: Times) -> Viewpoint {
  (usual, excusing) =
    (as_seen_by_server(times), Viewpoint { now: times.now, excuses_silence: true })
  presence = state.machines.row(name)?.presence else return usual
  if times.now - presence.last_seen > 3m { return excusing }
  back_at = presence.back_at else return usual
  if back_at <= times.now and times.now <= back_at + 3m { excusing } else { usual }
}

// At the last Moment that there is, every room seems to be in class. No job is given out then.
pub spec fn has_future(now: Moment) -> Bool { now < now + 1s }

pub spec fn is_held_up(state: State, name: Str, viewpoint: Viewpoint) -> Bool {
  state.machines.row(name) is some(machine)
    and state.rooms.row(machine.room) is some(room)
    and (is_class_time(room.classes, state.calendar, machine.room, viewpoint.now)
      or (machine.presence is some(presence) and is_missing(presence, viewpoint)))
}

// When a run's machine, which is held up, would finish the job from its own save.
pub spec fn finish_by_waiting(state: State, job: Job, run: Run, viewpoint: Viewpoint) -> Moment? {
  machine = try state.machines.row(run.machine)
  presence = try machine.presence
  outlook = try learned(state, run.machine)
  left_at = if is_missing(presence, viewpoint) { presence.last_free } else { viewpoint.now }
  back_at = try outlook.expected_return(left_at, viewpoint.now)
  work = work_left(job, run.saved, run.needs_download, machine.hardware, outlook.uptime)
  work.finish(outlook.schedule, back_at)
}
