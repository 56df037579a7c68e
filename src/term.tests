// Plays out weeks on a small campus, a minute at a time. Its machines do as their plans say, while
// students, power cuts, wiped disks and entries in the calendar come at random, and it keeps its
// own books on what they really did.
import random
import server/attachments { fake_file }
import ./availability
import ./calendar { Entry, Kind }
import ./dispatch
import ./examples { at, calendar_time, dated, lecture, small_job }
import ./hardware { Hardware }
import ./history { History }
import ./job { Job }
import ./plain_planner { choose, Choice, JobBook, MachineBook }
import ./plan { CheckIn, LocalSave, Plan, RunOrder }
import ./presence { Times }
import ./progress { Progress }
import ./state { Machine, Room, State }
import ./timetable { Day }

const opening = at(:monday, 0s)

data Computer {
  name: Text,
  classes_from: Int,  // Its room has four hours of classes from this hour, every day.
  units_per_minute: Int,
  bytes_per_minute: Int,
  saved: LocalSave? = none,
  uploading: Int? = none,  // the units in the checkpoint that it's sending
  bytes_moved: Int = 0,    // so far, in its upload or download
  off_until: Int = 0,
  in_use_until: Int = 0,
}

data Campus {
  state: State = State {},
  computers: List<Computer> = [],
  machines: List<MachineBook> = [],
  jobs: List<JobBook> = [],  // A job's id is its place here.
  units_worked: Int = 0,
  moves: Int = 0,
}

fn new_campus() -> Campus {
  var campus = Campus {}
  for i, (hour, link) in [(8, 200), (8, 25), (11, 10), (14, 60)] {
    (name, speed) = ("pc{i}", 1 + i % 2)
    classes = Day.all.map(day => lecture(day, 1h * hour, 1h * (hour + 4)))
    campus.state.rooms.put("room{hour}", Room { classes })
    hardware = Hardware { speed_percent: 100 * speed, link_bytes_per_second: link }
    campus.state.machines.put(name, Machine { room: "room{hour}", hardware })
    campus.computers.push(Computer {
      name,
      classes_from: hour,
      units_per_minute: speed,
      bytes_per_minute: 60 * link,
    })

    campus.machines.push(MachineBook {
      classes,
      speed_percent: 100 * speed,
      link,
      history: History { watched_since: opening },
      last_seen: opening,
      last_free: opening,
    })
  }

  // The researchers' estimates are all wrong.
  for i, bytes in [0, 5_000, 50_000] {
    job = Job { ..small_job(), checkpoint_bytes: bytes, progress: Progress(4_000) }
    campus.state.jobs.put("{i}", job)
    campus.jobs.push(JobBook { units: 4_000, seconds_per_unit: 60, bytes })
  }

  campus
}

// Adds an entry for one room or all of them. It may be for a time that has begun, or has passed.
fn Campus.announce(edit self, edit rng: random.Rng, minute: Int) {
  kind = Kind.all[rng.below(3)]
  start = opening + 1m * max(minute - 300 + rng.below(1_500), 0)
  end = start + 1m + 1m * rng.below(if kind is :holiday { 2_000 } else { 300 })
  hour = [none, some(8), some(11), some(14)][rng.below(4)]
  var entry = Entry { kind, starts: calendar_time(start), ends: calendar_time(end) }
  if hour is some(from) { entry.rooms = ["room{from}"] }
  @state.calendar.put("{minute}", entry)

  for index, pc in @computers {
    if hour is some(from) and from != pc.classes_from { continue }
    @machines[index].periods.push(dated(kind, start, end))
  }
}

fn checkpoint_size(units: Int) -> Int { 1_000 + 5 * units }

fn place_of(id: Str) -> Int { id.to_int() else panic("a job's id is a number") }

// Enters a check-in in the books, and returns the job that the machine ought to be given for it.
fn Campus.enter_check_in(edit self, index: Int, sent: CheckIn, now: Moment) -> Choice? {
  @machines[index].hear(now, sent.in_use)
  if @jobs.find_where(job => job.machine == index) is some(held) {
    @jobs[held].on_its_disk = sent.saved?.units else 0
    return none
  }

  if sent.in_use or @machines[index].is_in_class(now) { return none }
  choice = try choose(@jobs, @machines, index, now)
  @jobs[choice.job].machine = index
  @jobs[choice.job].on_its_disk = 0
  choice
}

fn Campus.check_in(edit self, index: Int, minute: Int) -> Plan {
  pc = copy @computers[index]
  times = Times { now: opening + 1m * minute, up_since: opening }
  sent = CheckIn { saved: pc.saved, in_use: minute < pc.in_use_until }
  choice = @enter_check_in(index, sent, times.now)
  before = copy @state
  proposed = dispatch.propose(@state, pc.name, sent, times)
  given = dispatch.check_in(edit @state, pc.name, sent, times, proposed)

  // Whether a job was given, moved or left, the server and the books agree on who has it.
  has = @state.job_on(pc.name).map(((id, _)) => place_of(id))
  expect has == @jobs.find_where(job => job.machine == index)

  if given is :run(order)
      and before.jobs.get(order.job) is some(job)
      and job.progress.current() is some(run)
      and run.machine != pc.name {
    // It has moved. The old machine wasn't at work, and the report now promises an earlier finish.
    @moves += 1
    place = @computers.find_where(it => it.name == run.machine) else panic("it's on campus")
    from = @computers[place]
    expect @machines[place].is_in_class(times.now)
      or minute <= max(from.off_until, from.in_use_until)
    moved = @state.jobs.get(order.job) else panic("it's still there")
    finish = availability.forecast_stay(
      @state,
      moved,
      moved.progress.runs[order.run - 1],
      times.viewpoint(),
    ).finish
    waiting = availability.forecast_stay(before, job, run, times.viewpoint()).finish
    expect finish is some(sooner) and (waiting is none or waiting is some(later) and sooner < later)

    expect moved.progress.runs[order.run - 2].ending is some(:moved(made))
      and made.finish_by_restarting == choice?.restarting
      and made.finish_by_waiting == choice?.waiting
  }

  // A save is good only for the run that made it.
  kept = match given {
    :run(order) => pc.saved?.job == order.job and pc.saved?.run == order.run
    :pause(_) => true
    :idle => false
  }

  if not kept { @computers[index].saved = none }
  given
}

fn Computer.drop_transfer(edit self) {
  @uploading = none
  @bytes_moved = 0
}

// Carries on a transfer for a minute, and returns whether that completes it.
fn Computer.transfer(edit self, units: Int) -> Bool {
  @bytes_moved += @bytes_per_minute
  if @bytes_moved < checkpoint_size(units) { return false }
  @drop_transfer()
  true
}

fn Campus.upload(edit self, index: Int, order: RunOrder, now: Moment) {
  edit pc = @computers[index]
  edit book = @jobs[place_of(order.job)]
  is_due = order.upload_at is some(due) and due < now + 1m
  if pc.uploading is none and is_due and order.resume_from > book.uploaded {
    pc.uploading = order.resume_from
  }

  units = pc.uploading else return
  if not pc.transfer(units) { return }
  var job = @state.jobs.get(order.job) else panic("it's still there")
  job.progress.record_upload(pc.name, order.run, units, now)
  job.checkpoint = fake_file("x".repeat(checkpoint_size(units)))
  @state.jobs.put(order.job, job)

  book.uploaded = units
  book.bytes = checkpoint_size(units)
  if units == book.units { book.machine = none }
}

fn Campus.play_minute(edit self, index: Int, minute: Int) {
  given = @check_in(index, minute)
  :run(order) = given else return @computers[index].drop_transfer()
  @upload(index, order, opening + 1m * minute)

  edit pc = @computers[index]
  book = @machines[index]
  expect not book.is_in_class(opening + 1m * minute) and minute >= pc.in_use_until
  expect book.is_in_class(order.stop_at) and not book.is_in_class(order.stop_at - 1s)
  uploaded = @jobs[place_of(order.job)].uploaded
  expect order.resume_from == (pc.saved?.units else uploaded)
  expect order.download == (pc.saved is none and uploaded > 0)
  if order.download and not pc.transfer(uploaded) { return }

  units = min(order.resume_from + pc.units_per_minute, order.units)
  @units_worked += units - order.resume_from
  pc.saved = LocalSave { job: order.job, run: order.run, units }
}

test "through classes and power cuts, every job finishes and every unit worked is accounted for" {
  set_time_limit(120s)

  // With seed 135, a student sits down at a machine in the minute that it's given a job.
  seed = each(0, 1, 2, 3, 4, 5, 6, 7, 135)
  has_calendar = each(false, true)
  var rng = random.new(u64(seed)), campus = new_campus(), minute = 0
  for index in 0..campus.computers.size { _ = campus.check_in(index, minute) }
  while campus.state.jobs.all().values().any(job => job.is_open()) {
    expect minute < 14 * 24 * 60
    if has_calendar and rng.below(300) == 0 { campus.announce(edit rng, minute) }
    for index in 0..campus.computers.size {
      edit pc = campus.computers[index]
      if minute < pc.off_until { continue }
      if rng.below(600) == 0 {
        pc.off_until = minute + 1 + rng.below(400)
        pc.drop_transfer()
        continue
      }

      if rng.below(600) == 0 { pc.in_use_until = minute + 1 + rng.below(90) }

      // A disk is wiped just after a check-in, since nobody could know of work that's never
      // reported.
      if rng.below(1_500) == 0 {
        _ = campus.check_in(index, minute)
        campus.computers[index].saved = none
        campus.computers[index].drop_transfer()
      }

      campus.play_minute(index, minute)
    }

    minute += 1
  }

  // A machine that's still off has yet to say how far it got.
  for index in 0..campus.computers.size { _ = campus.check_in(index, minute) }
  lost = campus.state.jobs.all().values().sum(job => job.progress.lost())
  expect campus.units_worked == 3 * 4_000 + lost
  expect campus.moves > 0
}
