// A plain version of the rules for giving out and moving jobs, written from NOTES.md. It goes by
// the simulated campus's own books, and never reads the server's rows. It shares only what's
// learned from a History and when that makes a machine quiet, which history.tests and
// schedule.tests check.
import ./calendar { Period }
import ./examples { at }
import ./history { History, Outlook }
import ./pattern { Span }
import ./timetable { Class }

// What has been heard from a machine.
pub data MachineBook {
  classes: List<Class>,
  periods: List<Period> = [],  // the entries for its room
  speed_percent: Int,
  link: Int,
  history: History,
  last_seen: Moment,
  last_free: Moment,
  is_in_use: Bool = false,
  back_at: Moment? = none,  // when it last ended a silence
}

pub data JobBook {
  units: Int,
  seconds_per_unit: Int,
  bytes: Int,
  uploaded: Int = 0,
  machine: Int? = none,
  on_its_disk: Int = 0,
}

pub fn MachineBook.hear(edit self, now: Moment, in_use: Bool) {
  was_silent = now - @last_seen > 3m
  if was_silent { @back_at = now }
  @last_seen = now
  @is_in_use = in_use
  if in_use and not was_silent { return }
  if now - @last_free > 3m {
    @history.record(Span { start: @last_free, end: now }, @classes)
  }

  @last_free = now
}

// Returns when some steps are done, one quiet stretch after another. Each has to fit in one.
fn after_steps(outlook: Outlook, from: Moment, count: Int, length: Duration) -> Moment {
  var now = from, left = count
  while left > 0 {
    stretch = outlook.schedule.quiet_from(now) else panic("every room has quiet time")
    done = min(left, stretch.length() / length)
    left -= done
    now = if left == 0 { stretch.start + length * done } else { stretch.end }
  }

  now
}

data Forecast { begins_at_once: Bool, finish: Moment }

fn forecast(job: JobBook, pc: MachineBook, outlook: Outlook, has: Int, from: Moment) -> Forecast {
  transfer = 1s * (60 + (job.bytes * 125).ceil_div(pc.link * 100))
  unit = 1us * (job.seconds_per_unit * 10_000_000_000 / (pc.speed_percent * outlook.uptime))
  downloads = if has < job.uploaded { 1 } else { 0 }
  ready = after_steps(outlook, from, downloads, transfer)
  computed = after_steps(outlook, ready, job.units - max(has, job.uploaded), unit)
  Forecast {
    begins_at_once: after_steps(outlook, from, 1, transfer * downloads + unit)
      == from + transfer * downloads + unit,
    finish: after_steps(outlook, computed, 1, transfer),
  }
}

pub data Choice { job: Int, restarting: Moment, waiting: Moment? }

// Returns the job that a free machine with none should get. `waiting` is none unless that's a move.
pub fn choose(jobs: [JobBook], machines: [MachineBook], asker: Int, now: Moment) -> Choice? {
  pc = machines[asker]
  outlook = pc.history.outlook(pc.classes, pc.periods, pc.last_free)
  excuses_silence = pc.back_at is some(back) and now - back <= 3m
  for index, job in jobs {
    if job.uploaded == job.units { continue }
    restart = forecast(job, pc, outlook, 0, now)
    if not restart.begins_at_once { continue }
    holder = job.machine
      else return Choice { job: index, restarting: restart.finish, waiting: none }
    waiting = finish_by_waiting(job, machines[holder], now, excuses_silence) else continue
    if restart.finish < waiting {
      return Choice { job: index, restarting: restart.finish, waiting }
    }
  }

  none
}

// Returns none if the machine is at work, and so there's no waiting to weigh.
fn finish_by_waiting(job: JobBook, pc: MachineBook, now: Moment, excuses_silence: Bool) -> Moment? {
  is_away = pc.is_in_use or (now - pc.last_seen > 3m and not excuses_silence)
  if not pc.is_in_class(now) and not is_away { return none }
  outlook = pc.history.outlook(pc.classes, pc.periods, pc.last_free)
  left = if is_away { pc.last_free } else { now }
  back = outlook.expected_return(left, now) else panic("every room has quiet time")
  forecast(job, pc, outlook, job.on_its_disk, back).finish
}

pub fn MachineBook.is_in_class(self, now: Moment) -> Bool {
  under_way = @periods.filter(it => it.span.start <= now < it.span.end).map(it => it.kind)
  if under_way.has(:class) { return true }
  if under_way.has(:holiday) { return false }
  minute = (now - at(:monday, 0s)) / 1m
  @classes.any(class => {
    Int(class.day) == minute / 1_440 % 7
      and class.starts.minutes <= minute % 1_440 < class.ends.minutes
  })
}
