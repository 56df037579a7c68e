// What a researcher is told of a job that can't upload.
import json
import tasks
import server/scenarios { kill, start, Reply, TestClient }
import ./campus {
  add_machine, add_researcher, admin, ask, ask_with_save, checkpoint_path, class, give_up, set_link,
  set_room, shown, submit, upload_large, with_server, with_small_quota,
}
import ./examples { at, enroll, free_at, lab_with, lecture, small_job }
import ./history { History }
import ./job { Job }
import ./job_report
import ./pattern { Span }
import ./presence { Viewpoint }
import ./timetable { Day }

with scenarios

data Scene { hana: TestClient, pc: TestClient, id: Text }

// Returns the job's problem, on which its report and the list have to agree. It's her newest job.
fn Scene.problem(self) -> Text? {
  (report, listed) = (@hana.get("/jobs/{@id}"), @hana.get("/jobs"))
  expect report.contains("problem") == listed.contains("problem")
  if not report.contains("problem") { return none }
  last = listed.int_at("jobs.size") - 1
  expect listed.text_at("jobs.{last}.problem") == report.text_at("problem")
  report.text_at("problem")
}

fn Scene.upload(self, units: Int, bytes: Int) -> Reply {
  @pc.put("{checkpoint_path(@id, 1)}?units={units}", "x".repeat(bytes), :text)
}

// The stretches are 79,200 seconds. A transfer is allowed 79,225 at 1,579, and 79,174 at 1,580.
test "a job whose checkpoint can't cross the link between classes says so" {
  with_server(() => {
    set_room("lab", Day.all.map(day => class(day.name, "08:00", "10:00")))
    (hana, pc) = (add_researcher("hana"), add_machine("pc1", "lab"))
    scene = Scene { hana, pc, id: submit(hana, checkpoint_bytes: 100_000_000) }
    _ = ask(pc)
    expect scene.problem() is none

    set_link("pc1", 1_579)
    expect scene.problem() == "slow_link" and shown(scene.hana, scene.id, "status") == "running"
    set_link("pc1", 1_580)
    expect scene.problem() is none
  })
}

// Hana's two finished jobs leave room for 400 bytes, and the machine has her third.
fn nearly_full() -> Scene {
  set_room("lab", [])
  (hana, pc) = (add_researcher("hana"), add_machine("pc1", "lab"))
  for _ in 0..2 {
    finished = submit(hana)
    _ = ask(pc)
    upload_large(pc, finished, 1, 600)
  }

  id = submit(hana)
  _ = ask(pc)
  Scene { hana, pc, id }
}

test "a job whose upload was refused for its researcher's limit says so, until one is accepted" {
  with_small_quota(() => {
    scene = nearly_full()
    expect scene.upload(40, bytes: 1_000).status() == 403
    expect scene.problem() == "no_room"
    kill()
    start([])
    expect ask_with_save(scene.pc, scene.id, 1, 40).text_at("plan.job") == scene.id
    expect scene.problem() == "no_room" and shown(scene.hana, scene.id, "status") == "running"

    oldest = scene.hana.get("/jobs").text_at("jobs.0.id")
    expect scene.hana.delete("/jobs/{oldest}").status() == 204
    expect scene.problem() == "no_room"
    expect scene.upload(40, bytes: 1_000).status() == 200
    expect scene.problem() is none
  })
}

// The larger upload is over the whole limit, and is refused before it has arrived.
test "no_room outlasts everything but an accepted upload and the end of its run" {
  (bytes, event) = (each(401, 10_001), each("upload", "result", "give-up", "retirement", "move"))
  with_small_quota(() => {
    scene = nearly_full()
    (pc, id) = (scene.pc, scene.id)
    set_room("annex", [])
    spare = add_machine("spare", "annex")
    expect scene.upload(40, bytes).status() == 403

    _ = ask(pc, restarted: true)
    expect scene.upload(50, bytes: 0).status() == 400
    set_room("lab", Day.all.map(day => class(day.name, "00:01", "24:00")))
    expect scene.problem() == "no_room" and shown(scene.hana, scene.id, "status") == "waiting"

    reply = match event {
      "upload" => scene.upload(50, bytes: 400)
      "result" => scene.upload(600, bytes: 400)
      "give-up" => give_up(pc, id, 1)
      "retirement" => admin().delete("/machines/pc1")
      else => ask(spare)
    }

    expect reply.status() < 300
    if event == "upload" {
      expect scene.problem() == "slow_link"  // The room is now free for a minute a day.
    } else {
      expect scene.problem() is none
      _ = ask(spare)
      expect scene.problem() is none
    }
  })
}

test "an upload that's refused for another reason, or from another machine, is no problem" {
  with_small_quota(() => {
    scene = nearly_full()
    expect scene.upload(40, bytes: 1).status() == 200
    stranger = Scene { ..scene, pc: add_machine("other", "lab") }
    (sender, units, bytes) =
      each((scene, 40, 1_000), (scene, 601, 1_000), (scene, 50, 0), (stranger, 50, 10_001))
    expect sender.upload(units, bytes).status() >= 400
    expect scene.problem() is none
  })
}

test "a refusal leaves no problem if an upload that's further on is accepted at the same time" {
  with_small_quota(() => {
    scene = nearly_full()
    (refused, accepted) = simulate(
      only: [],
      () => tasks.all(() => scene.upload(40, bytes: 1_000), () => scene.upload(50, bytes: 1)),
    )

    expect refused.status() is 403 | 409 and accepted.status() == 200
    expect scene.problem() is none
  })
}

// Returns whether a job is said to have a slow link, if a transfer is allowed this long. The week
// is cut into 14 halves of a day, in which the machine may have a class, or be away as a habit.
fn has_slow_link(classes: [Int], habits: [Int], transfer: Duration) -> Bool {
  (monday, now) = (at(:monday, 0s), at(:monday, 2 * 168h))
  var history = History { watched_since: monday }
  for half in 0..28 {
    start = monday + 12h * half
    if habits.has(half % 14) { history.record(Span { start, end: start + 12h }, []) }
  }

  // On this link, every four bytes add a second to the minute that any transfer is allowed.
  var job = Job { ..small_job(), checkpoint_bytes: 4 * (transfer - 1m).seconds() }
  job.progress.start("pc", now)
  timetable =
    classes.map(half => lecture(Day.all[half / 2], 12h * (half % 2), 12h * (half % 2 + 1)))
  var state = lab_with([], timetable)
  enroll(edit state, "pc", link: 5, presence: free_at(now), history: history)
  summary = job_report.summary(state, "j", job, Viewpoint { now, excuses_silence: false })
  json.encode(summary).contains("slow_link")
}

type Halves = Int where 0 <= it < 1 << 14

fn listed(halves: Halves) -> List<Int> {
  List.filled_by(14, half => half).filter(half => ((halves >> half) & 1) == 1)
}

test "a link is slow just when a transfer is longer than the longest usual stretch" (
  class_halves: Halves,
  habit_halves: Halves,
) {
  (classes, habits) = (listed(class_halves), listed(habit_halves))
  var longest = 0s, stretch = 0s
  for half in 0..28 {
    stretch = if (classes + habits).has(half % 14) { 0s } else { stretch + 12h }
    longest = max(longest, min(stretch, 168h))
  }

  if longest > 0s { expect not has_slow_link(classes, habits, longest) }
  expect has_slow_link(classes, habits, max(longest, 1m) + 1s) == (longest > 0s)
}

test "a stretch counts as a week at most, and a machine that has none isn't blamed on its link" {
  expect not has_slow_link([], [], 168h) and has_slow_link([], [], 168h + 1s)
  expect not has_slow_link(List.filled_by(14, half => half), [], each(1m, 200h))
}
