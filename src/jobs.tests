import server/scenarios
import ./campus {
  add_machine, add_researcher, admin, new_job, set_room, shown, submit, with_server,
}

with scenarios

test "a job is seen and removed only by its owner or an administrator" {
  with_server(() => {
    (hana, dawit) = (add_researcher("hana"), add_researcher("dawit"))
    id = submit(hana)
    expect shown(hana, id, "status") == "queued"
    expect hana.get("/jobs").text_at("jobs.0.id") == id
    expect admin().get("/jobs").text_at("jobs.0.owner") == "hana"

    expect dawit.get("/jobs").int_at("jobs.size") == 0
    expect dawit.get("/jobs/{id}").status() == 404
    expect dawit.delete("/jobs/{id}").status() == 404

    set_room("lab", [])
    namesake = add_machine("hana", "lab")
    expect namesake.get("/jobs/{id}").status() == 403
    expect namesake.post("/jobs", new_job()).status() == 403

    expect hana.delete("/jobs/{id}").status() == 204
    expect admin().get("/jobs/{id}").status() == 404
  })
}

test "a job has at least one unit, and not too many" {
  with_server(() => {
    hana = add_researcher("hana")
    for units in [-1, 0, 1_000_001] { expect hana.post("/jobs", new_job(units)).status() == 400 }
  })
}

test "a title has up to 200 bytes, and a command up to 4,000" {
  with_server(() => {
    hana = add_researcher("hana")
    for (usual, letter, most) in [
      ("teff yields", "t", 200),
      ("teff yields", "ጤ", 66),  // This takes three bytes.
      ("simulate --teff", "c", 4_000),
    ] {
      expect hana.post("/jobs", new_job().replace(usual, letter.repeat(most))).status() == 201
      expect hana.post("/jobs", new_job().replace(usual, letter.repeat(most + 1))).status() == 400
    }
  })
}

test "a researcher's jobs are listed in pages of up to 200, which pass over anyone else's" {
  with_server(() => {
    (hana, abel) = (add_researcher("hana"), add_researcher("abel"))
    (a, _, c, d) = (submit(hana), submit(abel), submit(hana), submit(hana))
    first = hana.get("/jobs?limit=2")
    expect first.int_at("jobs.size") == 2
    expect first.text_at("jobs.0.id") == a and first.text_at("jobs.1.id") == c

    last = hana.get("/jobs?limit=2&from={first.text_at("next")}")
    expect last.int_at("jobs.size") == 1 and last.text_at("jobs.0.id") == d
    expect last.json_at("next") == "null"

    for (limit, status) in [(200, 200), (0, 400), (201, 400)] {
      expect hana.get("/jobs?limit={limit}").status() == status
    }
  })
}

test "a removed researcher's jobs go with them" {
  with_server(() => {
    _ = submit(add_researcher("hana"))
    kept = submit(add_researcher("dawit"))
    expect admin().delete("/researchers/hana").status() == 204
    expect add_researcher("hana").get("/jobs").int_at("jobs.size") == 0
    expect admin().get("/jobs").text_at("jobs.0.id") == kept
  })
}

test "a removed researcher's namesake isn't sent the reply that was stored for them" {
  with_server(() => {
    id = submit(add_researcher("hana").with_header("idempotency-key", "first-job"))
    expect admin().delete("/researchers/hana").status() == 204
    expect submit(add_researcher("hana").with_header("idempotency-key", "first-job")) != id
  })
}
