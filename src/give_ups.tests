// What happens when machines give a job up, and when it's retried, through the real server.
import json
import tasks
import server/scenarios { TestClient, kill, start }
import ./campus {
  add_machine, add_researcher, admin, ask, ask_with_save, checkpoint_path, give_up, go_to, set_room,
  shown, submit, upload_units, with_server,
}
import ./examples { march }

with scenarios

test "a job that one machine gives up goes to another, from its uploaded progress" {
  with_server(() => {
    set_room("lab", [])
    (hana, first) = (add_researcher("hana"), add_machine("first", "lab"))
    (id, second) = (submit(hana), add_machine("second", "lab"))
    _ = ask(first)
    _ = upload_units(first, id, 1, 10)
    _ = ask_with_save(first, id, 1, 15)
    expect give_up(second, id, 1).status() == 409
    expect give_up(first, id, 1).status() == 204

    expect ask(first).text_at("plan.action") == "idle"
    expect ask(second).int_at("plan.resume_from") == 10
    report = hana.get("/jobs/{id}")
    expect report.text_at("runs.0.ending.reason") == "out of memory"
    expect report.int_at("lost_units") == 5
  })
}

test "the reason for a give-up has up to 1,000 bytes" {
  with_server(() => {
    set_room("lab", [])
    (pc, id) = (add_machine("pc1", "lab"), submit(add_researcher("hana")))
    _ = ask(pc)
    for (bytes, status) in [(1_001, 400), (1_000, 204)] {
      body = json.object().put("reason", "r".repeat(bytes)).finish()
      expect pc.post("/jobs/{id}/runs/1/give-up", body).status() == status
    }
  })
}

test "a job fails once three machines have given it up" {
  with_server(() => {
    set_room("lab", [])
    hana = add_researcher("hana")
    id = submit(hana)
    for run in 1..=3 {
      expect shown(hana, id, "status") == "queued"
      pc = add_machine("pc{run}", "lab")
      _ = ask(pc)
      expect give_up(pc, id, run).status() == 204
    }

    expect shown(hana, id, "status") == "failed"
    expect ask(add_machine("pc4", "lab")).text_at("plan.action") == "idle"
  })
}

data Queue { hana: TestClient, ids: List<Text>, pcs: List<TestClient> }

// Three machines, and five jobs of hana's.
fn new_queue() -> Queue {
  set_room("lab", [])
  hana = add_researcher("hana")
  Queue {
    hana,
    ids: List.filled_by(5, _ => submit(hana)),
    pcs: List.filled_by(3, i => add_machine("pc{i + 1}", "lab")),
  }
}

// Each machine checks in, and gives up at once whatever it's given.
fn Queue.break_down_at(self, now: Moment) {
  go_to(now)
  for pc in @pcs {
    reply = ask(pc)
    if reply.text_at("plan.action") == "idle" { continue }
    expect give_up(pc, reply.text_at("plan.job"), reply.int_at("plan.run")).status() == 204
  }
}

test "three broken machines fail only one of a researcher's jobs in an hour" {
  restarts_server = each(false, true)
  with_server(() => {
    queue = new_queue()
    for minute in 0..60 {
      if restarts_server and minute == 30 {
        kill()
        start([])
      }

      queue.break_down_at(march(1, 13h + 1m * minute))
    }

    expect shown(queue.hana, queue.ids[0], "status") == "failed"
    for id in queue.ids[1..] {
      report = queue.hana.get("/jobs/{id}")
      expect report.text_at("status") == "queued" and report.int_at("runs.size") == 0
    }

    go_to(march(1, 14h))
    expect ask(queue.pcs[0]).text_at("plan.job") == queue.ids[1]
  })
}

test "a machine that gave a job up takes others' jobs, and its owner's once that's removed" {
  with_server(() => {
    queue = new_queue()
    for minute in 0..5 { queue.break_down_at(march(1, 13h + 1m * minute)) }
    go_to(march(1, 13h + 5m))
    his = submit(add_researcher("abel"))
    expect ask(queue.pcs[0]).text_at("plan.job") == his
    expect ask(queue.pcs[1]).text_at("plan.action") == "idle"

    expect queue.hana.delete("/jobs/{queue.ids[0]}").status() == 204
    expect ask(queue.pcs[1]).text_at("plan.job") == queue.ids[1]
  })
}

test "a machine's wait outlasts its retirement, and a clock that's set back a little" {
  (set_back, action) = each((0s, "idle"), (59m, "idle"), (1h, "run"))
  with_server(() => {
    queue = new_queue()
    queue.break_down_at(march(1, 13h))
    go_to(march(1, 13h - set_back))
    _ = admin().delete("/machines/pc1")
    expect ask(add_machine("pc1", "lab")).text_at("plan.action") == action
  })
}

test "a retried job goes on from its checkpoint, ahead of newer jobs, and has three more tries" {
  with_server(() => {
    set_room("lab", [])
    hana = add_researcher("hana")
    pcs = List.filled_by(3, i => add_machine("pc{i + 1}", "lab"))
    id = submit(hana)
    for i, pc in pcs {
      _ = ask(pc)
      if i == 0 {
        _ = upload_units(pc, id, 1, 40)
        _ = ask_with_save(pc, id, 1, 55)
      }

      expect give_up(pc, id, i + 1).status() == 204
    }

    _ = submit(hana)
    stranger = add_researcher("abel").post("/jobs/{id}/retry", "")
    expect stranger.status() == 404 and stranger.body == hana.post("/jobs/none/retry", "").body
    runs = hana.get("/jobs/{id}").json_at("runs")
    retried = hana.post("/jobs/{id}/retry", "")
    expect retried.status() == 200 and retried.text_at("status") == "queued"
    expect retried.int_at("uploaded_units") == 40 and retried.int_at("lost_units") == 15
    expect retried.body == hana.get("/jobs").json_at("jobs.0")
    expect hana.get("/jobs/{id}").json_at("runs") == runs
    again = hana.post("/jobs/{id}/retry", "")
    expect again.status() == 409 and again.text_at("error") == "not_failed"

    for i, pc in pcs {
      expect shown(hana, id, "status") == "queued"
      plan = ask(pc)
      expect plan.text_at("plan.job") == id and plan.int_at("plan.run") == 4 + i
      expect plan.int_at("plan.resume_from") == 40 and plan.json_at("plan.download") == "true"
      expect pc.get(checkpoint_path(id, 4 + i)).body == "state after 40"
      expect give_up(pc, id, 4 + i).status() == 204
    }

    expect shown(hana, id, "status") == "failed"
    expect admin().post("/jobs/{id}/retry", "").text_at("status") == "queued"
  })
}

test "if a job's owner and an administrator retry it as a machine asks, it's retried once" {
  with_server(() => {
    queue = new_queue()
    queue.break_down_at(march(1, 13h))
    path = "/jobs/{queue.ids[0]}/retry"
    (owners, admins, asked) = simulate(
      only: [],
      () => tasks.all(
        () => queue.hana.post(path, ""),
        () => admin().post(path, ""),
        () => ask(queue.pcs[0]),
      ),
    )

    expect [owners.status(), admins.status()].sorted() == [200, 409]
    expect asked.contains("idle") or asked.text_at("plan.job") == queue.ids[0]
    plan = ask(queue.pcs[0])
    expect plan.text_at("plan.job") == queue.ids[0] and plan.int_at("plan.run") == 4
  })
}
