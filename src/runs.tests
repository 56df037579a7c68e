import tasks
import server/scenarios { TestClient, kill, start }
import ./campus {
  add_machine, add_researcher, admin, checkpoint_path, crash, go_to, report, set_room, submit,
  upload_units, with_server,
}
import ./examples { march }

with scenarios

test "a job that one machine gives up goes to another, from its uploaded progress" {
  with_server(() => {
    set_room("lab", [])
    (hana, first) = (add_researcher("hana"), add_machine("first", "lab"))
    (id, second) = (submit(hana), add_machine("second", "lab"))
    _ = first.post("/check-in", `{}`)
    _ = upload_units(first, id, 1, 10)
    _ = report(first, id, 1, 15)
    expect crash(second, id, 1).status() == 409
    expect crash(first, id, 1).status() == 204

    expect first.post("/check-in", `{}`).text_at("plan.action") == "idle"
    expect second.post("/check-in", `{}`).int_at("plan.resume_from") == 10
    shown = hana.get("/jobs/{id}")
    expect shown.text_at("runs.0.ending.reason") == "out of memory"
    expect shown.int_at("lost_units") == 5
  })
}

test "a job fails once three machines have given it up" {
  with_server(() => {
    set_room("lab", [])
    hana = add_researcher("hana")
    id = submit(hana)
    for run in 1..=3 {
      expect hana.get("/jobs/{id}").text_at("status") == "queued"
      pc = add_machine("pc{run}", "lab")
      _ = pc.post("/check-in", `{}`)
      expect crash(pc, id, run).status() == 204
    }

    expect hana.get("/jobs/{id}").text_at("status") == "failed"
    expect add_machine("pc4", "lab").post("/check-in", `{}`).text_at("plan.action") == "idle"
  })
}

data Queue { hana: TestClient, ids: List<Text>, pcs: List<TestClient> }

// Three machines, and five jobs of hana's.
fn new_queue() -> Queue {
  set_room("lab", [])
  hana = add_researcher("hana")
  Queue {
    hana,
    ids: List.filled_by(5, _ => submit(hana, checkpoint_bytes: 1_000)),
    pcs: List.filled_by(3, i => add_machine("pc{i + 1}", "lab")),
  }
}

// Each machine checks in, and gives up at once whatever it's given.
fn Queue.break_down_at(self, now: Moment) {
  go_to(now)
  for pc in @pcs {
    reply = pc.post("/check-in", `{}`)
    if reply.text_at("plan.action") == "idle" { continue }
    expect crash(pc, reply.text_at("plan.job"), reply.int_at("plan.run")).status() == 204
  }
}

test "three broken machines fail only one of a researcher's jobs in an hour" {
  restarts_server = each(false, true)
  with_server(() => {
    queue = new_queue()
    for minute in 0..60 {
      if restarts_server and minute == 30 {
        kill()
        start([])
      }

      queue.break_down_at(march(1, 13h + 1m * minute))
    }

    expect queue.hana.get("/jobs/{queue.ids[0]}").text_at("status") == "failed"
    for id in queue.ids[1..] {
      shown = queue.hana.get("/jobs/{id}")
      expect shown.text_at("status") == "queued" and shown.int_at("runs.size") == 0
    }

    go_to(march(1, 14h))
    expect queue.pcs[0].post("/check-in", `{}`).text_at("plan.job") == queue.ids[1]
  })
}

test "a machine that gave a job up takes others' jobs, and its owner's once that's removed" {
  with_server(() => {
    queue = new_queue()
    for minute in 0..5 { queue.break_down_at(march(1, 13h + 1m * minute)) }
    go_to(march(1, 13h + 5m))
    his = submit(add_researcher("abel"))
    expect queue.pcs[0].post("/check-in", `{}`).text_at("plan.job") == his
    expect queue.pcs[1].post("/check-in", `{}`).text_at("plan.action") == "idle"

    expect queue.hana.delete("/jobs/{queue.ids[0]}").status() == 204
    expect queue.pcs[1].post("/check-in", `{}`).text_at("plan.job") == queue.ids[1]
  })
}

test "a machine's wait outlasts its retirement, and a clock that's set back a little" {
  (set_back, action) = each((0s, "idle"), (59m, "idle"), (1h, "run"))
  with_server(() => {
    queue = new_queue()
    queue.break_down_at(march(1, 13h))
    go_to(march(1, 13h - set_back))
    _ = admin().delete("/machines/pc1")
    expect add_machine("pc1", "lab").post("/check-in", `{}`).text_at("plan.action") == action
  })
}

test "a retried job goes on from its checkpoint, ahead of newer jobs, and has three more tries" {
  with_server(() => {
    set_room("lab", [])
    hana = add_researcher("hana")
    pcs = List.filled_by(3, i => add_machine("pc{i + 1}", "lab"))
    id = submit(hana, checkpoint_bytes: 1_000)
    for i, pc in pcs {
      _ = pc.post("/check-in", `{}`)
      if i == 0 {
        _ = upload_units(pc, id, 1, 40)
        _ = report(pc, id, 1, 55)
      }

      expect crash(pc, id, i + 1).status() == 204
    }

    _ = submit(hana)
    stranger = add_researcher("abel").post("/jobs/{id}/retry", "")
    expect stranger.status() == 404 and stranger.body == hana.post("/jobs/none/retry", "").body
    runs = hana.get("/jobs/{id}").json_at("runs")
    retried = hana.post("/jobs/{id}/retry", "")
    expect retried.status() == 200 and retried.text_at("status") == "queued"
    expect retried.int_at("uploaded_units") == 40 and retried.int_at("lost_units") == 15
    expect retried.body == hana.get("/jobs").json_at("jobs.0")
    expect hana.get("/jobs/{id}").json_at("runs") == runs
    again = hana.post("/jobs/{id}/retry", "")
    expect again.status() == 409 and again.text_at("error") == "not_failed"

    for i, pc in pcs {
      expect hana.get("/jobs/{id}").text_at("status") == "queued"
      plan = pc.post("/check-in", `{}`)
      expect plan.text_at("plan.job") == id and plan.int_at("plan.run") == 4 + i
      expect plan.int_at("plan.resume_from") == 40 and plan.json_at("plan.download") == "true"
      expect pc.get(checkpoint_path(id, 4 + i)).body == "state after 40"
      expect crash(pc, id, 4 + i).status() == 204
    }

    expect hana.get("/jobs/{id}").text_at("status") == "failed"
    expect admin().post("/jobs/{id}/retry", "").text_at("status") == "queued"
  })
}

test "if a job's owner and an administrator retry it as a machine asks, it's retried once" {
  with_server(() => {
    queue = new_queue()
    queue.break_down_at(march(1, 13h))
    path = "/jobs/{queue.ids[0]}/retry"
    (owners, admins, asked) = simulate(
      only: [],
      () => tasks.all(
        () => queue.hana.post(path, ""),
        () => admin().post(path, ""),
        () => queue.pcs[0].post("/check-in", `{}`),
      ),
    )

    expect [owners.status(), admins.status()].sorted() == [200, 409]
    expect asked.contains("idle") or asked.text_at("plan.job") == queue.ids[0]
    plan = queue.pcs[0].post("/check-in", `{}`)
    expect plan.text_at("plan.job") == queue.ids[0] and plan.int_at("plan.run") == 4
  })
}
