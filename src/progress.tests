import ./examples { march }

const noon = march(1, 12h)

// A job of 100 units, whose first machine has uploaded 30 and saved 50.
fn under_way() -> Progress {
  var progress = Progress.new(100)
  progress.start("a", noon)
  progress.record_upload("a", 1, 30, noon)
  progress.record_save("a", 1, 50)
  progress
}

test "an upload has to come from the current run, and be ahead of the last" {
  var progress = under_way()
  expect progress.record_upload("a", 1, each(29, 30), noon) fails :not_ahead
  expect progress.record_upload("a", 1, 101, noon) fails :too_many_units
  expect progress.record_upload("b", 1, 40, noon) fails :not_your_run

  progress.release(:retired)
  progress.start("a", noon)
  expect progress.record_upload("a", 1, 40, noon) fails :not_your_run
  progress.record_upload("a", 2, 100, noon)
  expect progress.is_finished() and progress.current() is none
}

test "work that a second machine repeats is lost once, and counted once" {
  var progress = under_way()
  expect progress.lost() == 0
  progress.release(:retired)
  progress.start("b", noon)
  progress.record_upload("b", 2, 100, noon)
  expect progress.runs.map(run => (run.from, run.uploaded)) == [(0, 30), (30, 100)]
  expect progress.lost() == 20
}

test "a late check-in adds to the work lost, however often it's sent" {
  var progress = under_way()
  progress.release(:retired)
  for saved in [65, 65, 0] { progress.record_save("a", 1, Units(saved)) }
  progress.record_save("b", 1, 99)
  expect progress.lost() == 35 and progress.uploaded == 30
}

test "a machine that loses its own save goes back to the upload, and no further" {
  var progress = under_way()
  for _ in 0..2 { progress.record_save("a", 1, 0) }
  expect progress.lost() == 20 and progress.uploaded == 30
  expect progress.current() is some(run) and run.saved == 30 and run.needs_download
}

test "a machine that uploads has no download left to do, even if it hasn't checked in since" {
  var progress = under_way()
  progress.release(:retired)
  progress.start("b", noon)
  expect progress.current()?.needs_download == true
  progress.record_upload("b", 2, 40, noon)
  expect progress.current() is some(run) and run.saved == 40 and not run.needs_download
}
