// Plays out weeks on a small campus, a minute at a time. Its machines do as their plans say, while
// students and power cuts come at random, and it keeps its own books on what they really did.
import random
import server/attachments { fake_file }
import ./availability
import ./dispatch
import ./examples { at, lecture, small_job }
import ./hardware { Hardware }
import ./job { Job }
import ./plan { LocalSave, Report }
import ./presence { Times }
import ./progress { Progress }
import ./state { Machine, Room, State }
import ./timetable { Day }

const opening = at(:monday, 0s)

data Computer {
  name: Text,
  classes_from: Int,  // Its room has four hours of classes from this hour, every day.
  units_per_minute: Int,
  saved: LocalSave? = none,
  off_until: Int = 0,
  in_use_until: Int = 0,
}

data Campus { state: State, computers: List<Computer>, units_worked: Int = 0, moves: Int = 0 }

fn new_campus() -> Campus {
  var state = State {}, computers = List<Computer>()
  for i, hour in [8, 8, 11, 14] {
    (name, speed) = ("pc{i}", 1 + i % 2)
    classes = Day.all.map(day => lecture(day, 1h * hour, 1h * (hour + 4)))
    state.rooms.put("room{hour}", Room { classes })
    hardware = Hardware { speed_percent: 100 * speed, link_bytes_per_second: 10_000 }
    state.machines.put(name, Machine { room: "room{hour}", hardware })
    computers.push(Computer { name, classes_from: hour, units_per_minute: speed })
  }

  for i in 0..3 {
    state.jobs.put("job{i}", Job { ..small_job(), checkpoint_bytes: 0, progress: Progress(4_000) })
  }

  Campus { state, computers }
}

fn Campus.check_in(edit self, index: Int, minute: Int) -> plan.Plan {
  pc = copy @computers[index]
  times = Times { now: opening + 1m * minute, up_since: opening }
  sent = Report { saved: pc.saved, in_use: minute < pc.in_use_until }
  before = copy @state
  proposed = dispatch.propose(@state, pc.name, sent, times)
  given = dispatch.check_in(edit @state, pc.name, sent, times, proposed)

  if given is :run(order)
      and before.jobs.get(order.job) is some(job)
      and job.progress.current() is some(run)
      and run.machine != pc.name {
    // It has moved. The old machine wasn't at work, and the report now promises an earlier finish.
    @moves += 1
    from = @computers.first_where(it => it.name == run.machine) else panic("it's on campus")
    expect from.is_in_class(minute) or minute <= max(from.off_until, from.in_use_until)
    moved = @state.jobs.get(order.job) else panic("it's still there")
    finish =
      availability.forecast_stay(@state, moved, moved.progress.runs[order.run - 1], times).finish
    waiting = availability.forecast_stay(before, job, run, times).finish
    expect finish is some(sooner) and (waiting is none or waiting is some(later) and sooner < later)
  }

  given
}

fn Computer.is_in_class(self, minute: Int) -> Bool {
  @classes_from <= minute / 60 % 24 < @classes_from + 4
}

fn Campus.play_minute(edit self, index: Int, minute: Int) {
  given = @check_in(index, minute)
  edit pc = @computers[index]
  if given is :idle { pc.saved = none }
  :run(order) = given else return
  expect not pc.is_in_class(minute) and minute >= pc.in_use_until

  now = opening + 1m * minute
  var job = @state.jobs.get(order.job) else panic("it's still there")
  if order.upload_at == now and order.resume_from > job.progress.uploaded {
    job.progress.record_upload(pc.name, order.run, order.resume_from, now)
    job.checkpoint = fake_file()
    @state.jobs.put(order.job, job)
  }

  units = min(order.resume_from + pc.units_per_minute, order.units)
  @units_worked += units - order.resume_from
  pc.saved = LocalSave { job: order.job, run: order.run, units }
}

test "through classes and power cuts, every job finishes and every unit worked is accounted for" {
  set_time_limit(120s)
  var rng = random.new(u64(each(0..8))), campus = new_campus(), minute = 0
  while campus.state.jobs.all().values().any(job => job.is_open()) {
    expect minute < 14 * 24 * 60
    for index in 0..campus.computers.size {
      edit pc = campus.computers[index]
      if minute < pc.off_until { continue }
      if rng.below(600) == 0 {
        pc.off_until = minute + 1 + rng.below(400)
        continue
      }

      if rng.below(600) == 0 { pc.in_use_until = minute + 1 + rng.below(90) }
      campus.play_minute(index, minute)
    }

    minute += 1
  }

  // A machine that's still off has yet to say how far it got.
  for index in 0..campus.computers.size { _ = campus.check_in(index, minute) }
  lost = campus.state.jobs.all().values().sum(job => job.progress.lost())
  expect campus.units_worked == 3 * 4_000 + lost
  expect campus.moves > 0
}
