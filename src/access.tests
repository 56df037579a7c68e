// These find each route by themselves, including any that's added later.
import server/access_test { Customer }
import server/request_search
import server/scenarios { anonymous, TestClient }
import server/two_worlds
import ./campus {
  add_machine, add_researcher, admin, ask, ask_with_save, class, give_up, new_job, set_entry,
  set_limit, set_room, submit, upload_units, with_server,
}
import ./timetable { Day }

with scenarios

// Has three machines give up the oldest job that's queued.
fn fail_job(pcs: [TestClient]) {
  for pc in pcs {
    reply = ask(pc)
    _ = give_up(pc, reply.text_at("plan.job"), reply.int_at("plan.run"))
  }
}

fn add_broken_machines(room: Str) -> List<TestClient> {
  List.filled_by(3, i => add_machine("{room}-broken{i}", room))
}

// A researcher with a job that has a checkpoint, and the machine that's running it. Another of
// their jobs has been retried, and has failed again. Their limit is used up.
fn set_up(name: Str) -> Customer {
  set_room("{name}-lab", Day.all.map(day => class(day.name, "08:00", "10:00")))
  set_entry("{name}-exam", "class", "2027-03-06T08:00", "2027-03-06T12:00", ["{name}-lab"])
  (researcher, pc) = (add_researcher(name), add_machine("{name}-pc", "{name}-lab"))
  (failed, broken) = (submit(researcher, units: 3), add_broken_machines("{name}-lab"))
  fail_job([pc, broken[0], broken[1]])
  _ = researcher.post("/jobs/{failed}/retry", "")
  fail_job(broken)

  id = submit(researcher, units: 3)
  _ = ask(pc)
  _ = upload_units(pc, id, 1, 1)
  _ = ask_with_save(pc, id, 1, 2)
  set_limit(name, 1)
  Customer {
    people: [researcher],
    staff: [admin(), pc],
    staff_only: [
      "/rooms/*", "/calendar/*", "/researchers/*", "/machines/*", "/check-in", "/jobs/:id/runs/*",
    ],
    refused: [(pc, "/* except /check-in /jobs/:id/runs/* /healthz")],
  }
}

test "each route keeps researchers apart, and callers to their roles" {
  set_time_limit(5m)
  access_test.run(with_server, set_up)
}

test "no sequence of requests breaks a rule" (seed: request_search.Seed) {
  set_time_limit(5m)
  request_search.run(with_server, seed, name => {
    customer = set_up(name)
    Customer { people: customer.people + customer.staff }
  })
}

test "nobody else can tell that a researcher has a job, or how far it has got" {
  set_time_limit(5m)
  two_worlds.run(with_server, worlds => {
    set_room("lab", [])
    (hana, dawit) = (add_researcher("hana"), add_researcher("dawit"))
    (pc, other) = (add_machine("pc", "lab"), add_machine("other", "lab"))
    id = submit(dawit)
    _ = ask(other)
    _ = upload_units(other, id, 1, 5)

    (failed, broken) = (submit(dawit), add_broken_machines("lab"))
    fail_job(broken)
    _ = dawit.post("/jobs/{failed}/retry", "")
    fail_job(broken)
    set_limit("dawit", 2)  // Hana's machine would use this up, if it were counted.

    _ = worlds.secretly(owner: hana, outsiders: [dawit, other, anonymous()], () => {
      submitted = hana.post("/jobs", new_job())
      _ = ask(pc)
      _ = upload_units(pc, submitted.text_at("id"), 1, 100)
      submitted
    })

    _ = submit(dawit)
    worlds.also_get(["/jobs?limit=1"])
  })
}
