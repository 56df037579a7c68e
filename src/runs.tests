import server/scenarios { Reply, TestClient }
import ./campus { add_machine, add_researcher, report, set_room, submit, upload_units, with_server }

with scenarios

fn crash(pc: TestClient, id: Str, run: Int) -> Reply {
  pc.post("/jobs/{id}/runs/{run}/give-up", `{"reason":"out of memory"}`)
}

test "a job that one machine gives up goes to another, from its uploaded progress" {
  with_server(() => {
    set_room("lab", [])
    (hana, first) = (add_researcher("hana"), add_machine("first", "lab"))
    (id, second) = (submit(hana), add_machine("second", "lab"))
    _ = first.post("/check-in", `{}`)
    _ = upload_units(first, id, 1, 10)
    _ = report(first, id, 1, 15)
    expect crash(second, id, 1).status() == 409
    expect crash(first, id, 1).status() == 204

    expect first.post("/check-in", `{}`).text_at("plan.action") == "idle"
    expect second.post("/check-in", `{}`).int_at("plan.resume_from") == 10
    shown = hana.get("/jobs/{id}")
    expect shown.text_at("runs.0.ending.reason") == "out of memory"
    expect shown.int_at("lost_units") == 5
  })
}

test "a job fails once three machines have given it up" {
  with_server(() => {
    set_room("lab", [])
    hana = add_researcher("hana")
    id = submit(hana)
    for run in 1..=3 {
      expect hana.get("/jobs/{id}").text_at("status") == "queued"
      pc = add_machine("pc{run}", "lab")
      _ = pc.post("/check-in", `{}`)
      expect crash(pc, id, run).status() == 204
    }

    expect hana.get("/jobs/{id}").text_at("status") == "failed"
    expect add_machine("pc4", "lab").post("/check-in", `{}`).text_at("plan.action") == "idle"
  })
}
