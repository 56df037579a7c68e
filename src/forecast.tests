import ./examples { at, lecture, small_job }
import ./history { History }
import ./week { Slot }

test "a restart pays for the download and the repeated work, at the new machine's speed" {
  now = at(:monday, 0s)
  var job = Job { ..small_job(), checkpoint_bytes: 480_000 }
  job.progress.start("a", now)
  job.progress.record_upload("a", 1, 30, now)
  job.progress.record_save("a", 1, 50)
  run = job.progress.runs[0]

  hardware = Hardware { speed_percent: 200, link_bytes_per_second: 1_000 }
  outlook = History { watched_since: now }.outlook([], now)
  expect work_to_restart(job, hardware, outlook)
    == Work { download: 11m, units: 70, unit_time: 30s, upload: 11m }
  expect work_to_continue(job, run, hardware, Outlook { ..outlook, uptime: 75 })
    == Work { download: 0s, units: 50, unit_time: 40s, upload: 11m }
}

test "work goes round a class, and isn't begun just before one" {
  week = Pattern([lecture(:monday, 8h, 10h).slot()])
  work = Work { download: 10m, units: 3, unit_time: 40m, upload: 10m }
  expect work.finish(week, at(:monday, 7h)) == at(:monday, 11h + 30m)
  expect work.can_begin(week, at(:monday, 7h + 10m))
  expect not work.can_begin(week, at(:monday, each(7h + 11m, 9h)))
}

test "a finish that's out of sight is never" {
  week = Pattern(if each(true, false) { [lecture(:monday, 8h, 10h).slot()] } else { List<Slot>() })
  now = at(:monday, 0s)
  endless = Work { download: 0s, units: 1_000_000, unit_time: each(24h, 240_000h), upload: 1m }
  expect endless.finish(week, now) is none
  expect Work { download: 0s, units: 1, unit_time: 1m, upload: 169h }.finish(week, now) is none
}

// The week is cut into 28 quarters of a day.
type Quarter = Int where 0 <= it < 28
type Few = Int where 1 <= it <= 5

// Takes the steps in turn, starting each one again whenever a busy quarter cuts it off.
fn plain_finish(busy: [Quarter], from: Int, steps: [Int]) -> Int? {
  var quarter = from
  for length in steps {
    began = quarter
    var done = 0
    while done < length {
      if quarter > began + 3 * 28 { return none }
      done = if busy.any(it => it == quarter % 28) { 0 } else { done + 1 }
      quarter += 1
    }
  }

  quarter
}

test "a forecast agrees with working through each quarter of a day" (
  busy: List<Quarter>,
  from: Quarter,
  download: Few?,
  units: u8,
  unit_time: Few,
  upload: Few,
) {
  week = Pattern(busy.map(quarter => Slot { start: 6h * quarter, end: 6h * (quarter + 1) }))
  work = Work {
    download: 6h * (download else 0),
    units: Int(units),
    unit_time: 6h * unit_time,
    upload: 6h * upload,
  }

  var steps: List<Int> = [download else 0]
  steps.grow_by(Int(units), unit_time)
  steps.push(upload)
  expected = plain_finish(busy, from, steps).map(quarter => at(:monday, 6h * quarter))
  expect work.finish(week, at(:monday, 6h * from)) == expected
}
