import server/scenarios { Reply, TestClient, kill, start }
import ./campus { add_machine, add_researcher, report, set_room, submit, upload_units, with_server }
import ./campus { admin, set_clock }

with scenarios

fn crash(pc: TestClient, id: Str, run: Int) -> Reply {
  pc.post("/jobs/{id}/runs/{run}/give-up", `{"reason":"out of memory"}`)
}

test "a job that one machine gives up goes to another, from its uploaded progress" {
  with_server(() => {
    set_room("lab", [])
    (hana, first) = (add_researcher("hana"), add_machine("first", "lab"))
    (id, second) = (submit(hana), add_machine("second", "lab"))
    _ = first.post("/check-in", `{}`)
    _ = upload_units(first, id, 1, 10)
    _ = report(first, id, 1, 15)
    expect crash(second, id, 1).status() == 409
    expect crash(first, id, 1).status() == 204

    expect first.post("/check-in", `{}`).text_at("plan.action") == "idle"
    expect second.post("/check-in", `{}`).int_at("plan.resume_from") == 10
    shown = hana.get("/jobs/{id}")
    expect shown.text_at("runs.0.ending.reason") == "out of memory"
    expect shown.int_at("lost_units") == 5
  })
}

test "a job fails once three machines have given it up" {
  with_server(() => {
    set_room("lab", [])
    hana = add_researcher("hana")
    id = submit(hana)
    for run in 1..=3 {
      expect hana.get("/jobs/{id}").text_at("status") == "queued"
      pc = add_machine("pc{run}", "lab")
      _ = pc.post("/check-in", `{}`)
      expect crash(pc, id, run).status() == 204
    }

    expect hana.get("/jobs/{id}").text_at("status") == "failed"
    expect add_machine("pc4", "lab").post("/check-in", `{}`).text_at("plan.action") == "idle"
  })
}

data Queue { hana: TestClient, ids: List<Text>, pcs: List<TestClient> }

// Three machines, and five jobs of hana's.
fn new_queue() -> Queue {
  set_room("lab", [])
  hana = add_researcher("hana")
  Queue {
    hana,
    ids: List.filled_by(5, _ => submit(hana, checkpoint_bytes: 1_000)),
    pcs: List.filled_by(3, i => add_machine("pc{i + 1}", "lab")),
  }
}

// Each machine checks in, and gives up at once whatever it's given.
fn Queue.break_down_at(self, time: Duration) {
  set_clock(time)
  for pc in @pcs {
    reply = pc.post("/check-in", `{}`)
    if reply.text_at("plan.action") == "idle" { continue }
    expect crash(pc, reply.text_at("plan.job"), reply.int_at("plan.run")).status() == 204
  }
}

test "three broken machines fail only one of a researcher's jobs in an hour" {
  restarts_server = each(false, true)
  with_server(() => {
    queue = new_queue()
    for minute in 0..60 {
      if restarts_server and minute == 30 {
        kill()
        start([])
      }

      queue.break_down_at(10h + 1m * minute)
    }

    expect queue.hana.get("/jobs/{queue.ids[0]}").text_at("status") == "failed"
    for id in queue.ids[1..] {
      shown = queue.hana.get("/jobs/{id}")
      expect shown.text_at("status") == "queued" and shown.int_at("runs.size") == 0
    }

    set_clock(11h)
    expect queue.pcs[0].post("/check-in", `{}`).text_at("plan.job") == queue.ids[1]
  })
}

test "a machine that gave a job up takes others' jobs, and its owner's once that's removed" {
  with_server(() => {
    queue = new_queue()
    for minute in 0..5 { queue.break_down_at(10h + 1m * minute) }
    set_clock(10h + 5m)
    his = submit(add_researcher("abel"))
    expect queue.pcs[0].post("/check-in", `{}`).text_at("plan.job") == his
    expect queue.pcs[1].post("/check-in", `{}`).text_at("plan.action") == "idle"

    expect queue.hana.delete("/jobs/{queue.ids[0]}").status() == 204
    expect queue.pcs[1].post("/check-in", `{}`).text_at("plan.job") == queue.ids[1]
  })
}

test "a machine's wait outlasts its retirement, and a clock that's set back a little" {
  (set_back, action) = each((0s, "idle"), (59m, "idle"), (1h, "run"))
  with_server(() => {
    queue = new_queue()
    queue.break_down_at(10h)
    set_clock(10h - set_back)
    _ = admin().delete("/machines/pc1")
    expect add_machine("pc1", "lab").post("/check-in", `{}`).text_at("plan.action") == action
  })
}
