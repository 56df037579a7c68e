import codec
import sha256
import tasks
import server/scenarios { TestClient, wait }
import ./campus {
  add_machine, add_researcher, admin, ask, ask_with_save, checkpoint_path, class, set_room, shown,
  submit, upload_large, upload_units, with_server, with_small_quota,
}

with scenarios

// Returns a researcher, a machine, and the id of her job, which it's running.
fn start_job(checkpoint_bytes: Int = 0) -> (TestClient, TestClient, Text) {
  set_room("lab", [])
  (hana, pc) = (add_researcher("hana"), add_machine("pc", "lab"))
  id = submit(hana, checkpoint_bytes: checkpoint_bytes)
  expect ask(pc).text_at("plan.job") == id
  (hana, pc, id)
}

test "uploads go forward until the job is finished, and the last is its result" {
  with_server(() => {
    (hana, pc, id) = start_job()
    expect hana.get("/jobs/{id}/checkpoint").status() == 404
    expect upload_units(pc, id, 1, 100).status() == 200
    for units in [99, 100] {
      expect upload_units(pc, id, 1, units).text_at("error") == "not_ahead"
    }

    expect upload_units(pc, id, 1, 601).status() == 400
    expect hana.get("/jobs/{id}/checkpoint").body == "state after 100"

    expect upload_units(pc, id, 1, 600).status() == 200
    expect shown(hana, id, "status") == "finished"
    expect hana.get("/jobs/{id}/checkpoint").body == "state after 600"
    expect ask(pc).text_at("plan.action") == "idle"
  })
}

test "an upload may be repeated only with its own idempotency key" {
  with_server(() => {
    (hana, pc, id) = start_job(checkpoint_bytes: 1_000)
    path = "{checkpoint_path(id, 1)}?units=40"
    keyed = pc.with_header("idempotency-key", "first")
    (first, again) = (keyed.put(path, "abcdef", :text), keyed.put(path, "abcdef", :text))
    expect first.status() == 200 and again.status() == 200 and again.body == first.body

    for sender in [pc.with_header("idempotency-key", "second"), pc] {
      refused = sender.put(path, "abcdef", :text)
      expect refused.status() == 409 and refused.text_at("error") == "not_ahead"
    }

    download = hana.get("/jobs/{id}/checkpoint")
    expect download.body == "abcdef"
    expect download.header("content-disposition").contains(`filename="checkpoint-40"`)
  })
}

test "an empty upload is refused first for its run, and then for its count of units" {
  with_server(() => {
    (_, pc, id) = start_job(checkpoint_bytes: 1_000)
    expect upload_units(pc, id, 1, 40).status() == 200
    for (run, units, status, code) in [
      (2, 50, 409, "not_your_run"),
      (1, 40, 409, "not_ahead"),
      (1, 601, 400, "too_many_units"),
      (1, 50, 400, "empty"),
    ] {
      refused = pc.put("{checkpoint_path(id, run)}?units={units}", "", :text)
      expect refused.status() == status and refused.text_at("error") == code
    }
  })
}

test "a damaged upload doesn't replace a good one" {
  with_server(() => {
    (hana, pc, id) = start_job()
    hash = upload_units(pc, id, 1, 100).text_at("sha256")
    path = "{checkpoint_path(id, 1)}?units=200&sha256={hash}"
    expect pc.put(path, "state aft", :text).text_at("error") == "damaged"
    expect hana.get("/jobs/{id}").int_at("uploaded_units") == 100
    expect pc.put(path, "state after 100", :text).status() == 200
  })
}

test "an empty upload doesn't replace a good one, and nor does one with a blank sha256" {
  with_server(() => {
    (hana, pc, id) = start_job(checkpoint_bytes: 1_000)
    path = checkpoint_path(id, 1)
    expect pc.put("{path}?units=40", "abcdef", :text).status() == 200
    (query, body, code) = each(
      ("units=55", "", "empty"),
      ("units=600", "", "empty"),
      ("units=56&sha256=", "gh", "damaged"),
    )

    refused = pc.put("{path}?{query}", body, :text)
    expect refused.status() == 400 and refused.text_at("error") == code
    report = hana.get("/jobs/{id}")
    expect report.text_at("status") == "running" and report.int_at("uploaded_units") == 40
    expect hana.get("/jobs/{id}/checkpoint").body == "abcdef"
  })
}

test "a job that was submitted with no checkpoint size may upload nothing, until it has sent more" {
  with_server(() => {
    (_, pc, id) = start_job(checkpoint_bytes: 0)
    path = checkpoint_path(id, 1)
    for (units, body) in [(10, ""), (20, ""), (30, "ab")] {
      expect pc.put("{path}?units={units}", body, :text).status() == 200
    }

    refused = pc.put("{path}?units=40", "", :text)
    expect refused.status() == 400 and refused.text_at("error") == "empty"
  })
}

test "an upload is either stored as it was sent, or refused with nothing changed" {
  (estimate, stored, body) = (each(0, 1), each(none, some(""), some("a")), each("", "b"))
  if stored == "" and estimate > 0 { return }  // The scene couldn't store that.
  with_server(() => {
    (hana, pc, id) = start_job(checkpoint_bytes: estimate)
    path = checkpoint_path(id, 1)
    if stored is some(first) {
      expect pc.put("{path}?units=1", first, :text).status() == 200
    }

    hash = codec.hex(sha256.sha256(body))
    is_wrongly_empty = body == "" and (estimate > 0 or stored == "a")

    for i, (query, is_intact) in [
      ("&sha256", false),
      ("&sha256=", false),
      ("&sha256=%20", false),
      ("&sha256={hash[..63]}", false),
      ("&sha256={hash.upper_ascii()}", true),
      ("", true),
    ] {
      was = (hana.get("/jobs/{id}").json_at("runs"), hana.get("/jobs/{id}/checkpoint").body)
      reply = pc.put("{path}?units={10 + i}{query}", body, :text)
      now = (hana.get("/jobs/{id}").json_at("runs"), hana.get("/jobs/{id}/checkpoint").body)
      if is_intact and not is_wrongly_empty {
        expect reply.status() == 200 and now.1 == body
      } else {
        expect reply.status() == 400 and now == was
        expect reply.text_at("error") == if is_wrongly_empty { "empty" } else { "damaged" }
      }
    }
  })
}

test "only the job's machine and its owner can reach a checkpoint" {
  with_server(() => {
    (_, pc, id) = start_job()
    _ = upload_units(pc, id, 1, 100)
    other = add_machine("other", "lab")
    expect upload_units(other, id, 1, 200).status() == 409
    expect other.get(checkpoint_path(id, 1)).status() == 409
    expect add_researcher("dawit").get("/jobs/{id}/checkpoint").status() == 404

    _ = admin().delete("/machines/pc")
    plan = ask(other)
    expect plan.int_at("plan.resume_from") == 100 and plan.json_at("plan.download") == "true"
    expect other.get(checkpoint_path(id, 2)).body == "state after 100"
  })
}

test "a slow upload that's overtaken doesn't take the progress back" {
  with_server(() => {
    (hana, pc, id) = start_job()
    (slow, fast) = tasks.all(
      () => upload_units(pc.with_slow_body(40s), id, 1, 100),
      () => {
        wait(10s)
        upload_units(pc, id, 1, 200)
      },
    )

    expect slow.status() == 409 and fast.status() == 200
    expect hana.get("/jobs/{id}/checkpoint").body == "state after 200"
  })
}

test "an upload that isn't ahead is refused before the slow link has carried it" {
  with_server(() => {
    (_, pc, id) = start_job()
    _ = upload_units(pc, id, 1, 100)
    began = Clock.monotonic()
    expect upload_units(pc.with_slow_body(40s), id, 1, 100).status() == 409
    expect Clock.monotonic() - began < 40s
  })
}

test "a minute's stall ends an upload" {
  (gap, is_saved) = each((55s, true), (65s, false))
  with_server(() => {
    (hana, pc, id) = start_job()
    slow = pc.with_slow_body(gap).with_timeout(5m)
    _ = slow.put("{checkpoint_path(id, 1)}?units=40", "x", :text)
    expect hana.get("/jobs/{id}").int_at("uploaded_units") == if is_saved { 40 } else { 0 }
  })
}

// The new machine has the job by the time the old one's upload arrives, under the very same name.
// A much slower upload wouldn't arrive at all, since the library checks a stream's key as it goes.
test "a retired machine's slow upload isn't taken for its successor's" {
  with_server(() => {
    (hana, pc, id) = start_job()
    (slow, _) = tasks.all(
      () => upload_units(pc.with_slow_body(4s), id, 1, 100),
      () => {
        wait(1s)
        _ = admin().delete("/machines/pc")
        expect ask(add_machine("pc", "lab")).int_at("plan.run") == 2
      },
    )

    expect slow.status() == 401
    expect hana.get("/jobs/{id}").int_at("uploaded_units") == 0
  })
}

test "a slow upload is refused if the job moves before it has arrived" {
  with_server(() => {
    (hana, pc, id) = start_job()
    set_room("annex", [])
    spare = add_machine("spare", "annex")
    (slow, _) = tasks.all(
      () => upload_units(pc.with_slow_body(40s), id, 1, 100),
      () => {
        wait(10s)
        set_room("lab", [class("monday", "12:00", "18:00")])
        expect ask(spare).int_at("plan.run") == 2
      },
    )

    expect slow.text_at("error") == "not_your_run"
    expect hana.get("/jobs/{id}").int_at("uploaded_units") == 0
    _ = ask_with_save(pc, id, 1, 100)
    expect hana.get("/jobs/{id}").int_at("lost_units") == 100
  })
}

// Two of these checkpoints fit in the quota, and three don't.
test "a checkpoint counts against its job's researcher, until it's replaced or removed" {
  with_small_quota(() => {
    (hana, pc, first) = start_job()
    dawit = add_researcher("dawit")
    (second, his, third) = (submit(hana), submit(dawit), submit(hana))
    upload_large(pc, first, 1, 600)
    _ = ask(pc)
    for units in [100, 600] { upload_large(pc, second, 1, units) }
    _ = ask(pc)
    upload_large(pc, his, 1, 600)

    _ = ask(pc)
    refused = pc.put("{checkpoint_path(third, 1)}?units=600", "x".repeat(4_800), :text)
    expect refused.status() == 403 and refused.text_at("error") == "over_quota"
    expect hana.get("/jobs/{third}").int_at("uploaded_units") == 0

    // The machine keeps the job and its result, and tries again.
    plan = ask_with_save(pc, third, 1, 600)
    expect plan.text_at("plan.upload_at") == plan.text_at("now")
    expect shown(hana, third, "status") == "running"
    expect hana.delete("/jobs/{first}").status() == 204
    upload_large(pc, third, 1, 600)
  })
}

test "whatever fails, an acknowledged upload is kept, and the file matches the count" {
  with_server(() => {
    (hana, pc, id) = start_job()
    _ = upload_units(pc, id, 1, 100)
    replies = simulate(() => tasks.map_index(2, i => upload_units(pc, id, 1, 200 + i)))

    report = hana.get("/jobs/{id}")
    uploaded = report.int_at("uploaded_units")
    expect uploaded >= 100 and report.int_at("runs.0.credited_units") == uploaded
    for i, reply in replies {
      if reply.end is :status(200) { expect uploaded >= 200 + i }
    }

    expect hana.get("/jobs/{id}/checkpoint").body == "state after {uploaded}"
  })
}
