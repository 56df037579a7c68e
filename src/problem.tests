// What a researcher is told of a job that can't upload.
import server/scenarios { kill, start, Reply, TestClient }
import ./campus { add_machine, add_researcher, checkpoint_path, class, report, set_link, set_room }
import ./campus { submit, upload_large, with_server, with_small_quota }
import ./timetable { Day }

with scenarios

data Scene { hana: TestClient, pc: TestClient, id: Text }

// Returns the job's problem, on which its report and the list have to agree. It's her newest job.
fn Scene.problem(self) -> Text? {
  (shown, listed) = (@hana.get("/jobs/{@id}"), @hana.get("/jobs"))
  expect shown.contains("problem") == listed.contains("problem")
  if not shown.contains("problem") { return none }
  last = listed.int_at("jobs.size") - 1
  expect listed.text_at("jobs.{last}.problem") == shown.text_at("problem")
  shown.text_at("problem")
}

fn Scene.status(self) -> Text { @hana.get("/jobs/{@id}").text_at("status") }

fn Scene.upload(self, units: Int, bytes: Int) -> Reply {
  @pc.put("{checkpoint_path(@id, 1)}?units={units}", "x".repeat(bytes), :text)
}

// The stretches are 79,200 seconds. A transfer is allowed 79,225 at 1,579, and 79,174 at 1,580.
test "a job whose checkpoint can't cross the link between classes says so" {
  with_server(() => {
    set_room("lab", Day.all.map(day => class(day.name, "08:00", "10:00")))
    (hana, pc) = (add_researcher("hana"), add_machine("pc1", "lab"))
    set_link("pc1", 20_000)
    scene = Scene { hana, pc, id: submit(hana, checkpoint_bytes: 100_000_000) }
    _ = pc.post("/check-in", `{}`)
    expect scene.problem() is none

    set_link("pc1", 1_579)
    expect scene.problem() == "slow_link" and scene.status() == "running"
    set_link("pc1", 1_580)
    expect scene.problem() is none
  })
}

// Hana's two finished jobs leave room for 400 bytes, and the machine has her third.
fn nearly_full() -> Scene {
  set_room("lab", [])
  (hana, pc) = (add_researcher("hana"), add_machine("pc1", "lab"))
  for _ in 0..2 {
    finished = submit(hana)
    _ = pc.post("/check-in", `{}`)
    upload_large(pc, finished, 1, 600)
  }

  id = submit(hana, checkpoint_bytes: 1_000)
  _ = pc.post("/check-in", `{}`)
  Scene { hana, pc, id }
}

test "a job whose upload was refused for its researcher's limit says so, until one is accepted" {
  with_small_quota(() => {
    scene = nearly_full()
    expect scene.upload(40, bytes: 1_000).status() == 403
    expect scene.problem() == "no_room"
    kill()
    start([])
    expect report(scene.pc, scene.id, 1, 40).text_at("plan.job") == scene.id
    expect scene.problem() == "no_room" and scene.status() == "running"

    oldest = scene.hana.get("/jobs").text_at("jobs.0.id")
    expect scene.hana.delete("/jobs/{oldest}").status() == 204
    expect scene.problem() == "no_room"
    expect scene.upload(40, bytes: 1_000).status() == 200
    expect scene.problem() is none
  })
}
