import random
import ./examples { at, every_week, lecture, small_job }
import ./history { History }
import ./plain_schedule { draw_schedule, last_date, quarter_at, PlainSchedule }
import ./week { Slot }

test "a restart pays for the download and the repeated work, at the new machine's speed" {
  now = at(:monday, 0s)
  var job = Job { ..small_job(), checkpoint_bytes: 480_000 }
  job.progress.start("a", now)
  job.progress.record_upload("a", 1, 30, now)
  job.progress.record_save("a", 1, 50)
  run = job.progress.runs[0]

  hardware = Hardware { speed_percent: 200, link_bytes_per_second: 1_000 }
  outlook = History { watched_since: now }.outlook([], [], now)
  expect work_to_restart(job, hardware, outlook)
    == Work { download: 11m, units: 70, unit_time: 30s, upload: 11m }
  expect work_to_continue(job, run, hardware, Outlook { ..outlook, uptime: 75 })
    == Work { download: 0s, units: 50, unit_time: 40s, upload: 11m }
}

test "work goes round a class, and isn't begun just before one" {
  week = every_week([lecture(:monday, 8h, 10h).slot()])
  work = Work { download: 10m, units: 3, unit_time: 40m, upload: 10m }
  expect work.finish(week, at(:monday, 7h)) == at(:monday, 11h + 30m)
  expect work.can_begin(week, at(:monday, 7h + 10m))
  expect not work.can_begin(week, at(:monday, each(7h + 11m, 9h)))
}

test "a finish that's out of sight is never" {
  week =
    every_week(if each(true, false) { [lecture(:monday, 8h, 10h).slot()] } else { List<Slot>() })
  now = at(:monday, 0s)
  endless = Work { download: 0s, units: 1_000_000, unit_time: each(24h, 240_000h), upload: 1m }
  expect endless.finish(week, now) is none
  expect Work { download: 0s, units: 1, unit_time: 1m, upload: 169h }.finish(week, now) is none
}

// The week is cut into 28 quarters of a day.
type Quarter = Int where 0 <= it < 28
type Few = Int where 1 <= it <= 5

// Takes the steps in turn, starting each one again whenever a busy quarter cuts it off.
fn plain_finish(busy: [Quarter], from: Int, steps: [Int]) -> Int? {
  var quarter = from
  for length in steps {
    began = quarter
    var done = 0
    while done < length {
      if quarter > began + 3 * 28 { return none }
      done = if busy.any(it => it == quarter % 28) { 0 } else { done + 1 }
      quarter += 1
    }
  }

  quarter
}

test "a forecast agrees with working through each quarter of a day" (
  busy: List<Quarter>,
  from: Quarter,
  download: Few?,
  units: u8,
  unit_time: Few,
  upload: Few,
) {
  week = every_week(busy.map(quarter => Slot { start: 6h * quarter, end: 6h * (quarter + 1) }))
  work = Work {
    download: 6h * (download else 0),
    units: Int(units),
    unit_time: 6h * unit_time,
    upload: 6h * upload,
  }

  var steps: List<Int> = [download else 0]
  steps.grow_by(Int(units), unit_time)
  steps.push(upload)
  expected = plain_finish(busy, from, steps).map(quarter => at(:monday, 6h * quarter))
  expect work.finish(week, at(:monday, 6h * from)) == expected
}

// The same by the real dates. A step that has had three usual weeks will never be done.
fn plain_dated_finish(plain: PlainSchedule, from: Int, steps: [Int]) -> Int? {
  var quarter = from
  for length in steps {
    deadline = max(quarter, last_date) + 3 * 28 + length
    var done = 0
    while done < length {
      if quarter > deadline { return none }
      done = if plain.is_quiet(quarter) { done + 1 } else { 0 }
      quarter += 1
    }
  }

  quarter
}

test "a forecast across the calendar agrees with working through each quarter of a day" {
  var rng = random.new(u64(each(0..4_000)))
  plain = draw_schedule(edit rng)
  from = rng.below(4 * 28)
  longest = [2, 5, 28][rng.below(3)]
  (download, upload) = (rng.below(longest), 1 + rng.below(longest))
  (units, unit_time) =
    (rng.below([3, 40, 300][rng.below(3)]), 1 + rng.below([2, 5, 40][rng.below(3)]))
  work = Work { download: 6h * download, units, unit_time: 6h * unit_time, upload: 6h * upload }

  steps = [download] + List.filled(units, unit_time) + [upload]
  expected = plain_dated_finish(plain, from, steps).map(quarter => quarter_at(quarter))
  expect work.finish(plain.real(), quarter_at(from)) == expected

  first_unit = List.filled_by(download + unit_time, i => from + i)
  expect work.can_begin(plain.real(), quarter_at(from))
    == first_unit.all(quarter => plain.is_quiet(quarter))
}
