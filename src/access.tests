// These find each route by themselves, including any that's added later.
import server/access_test { Customer }
import server/request_search
import server/scenarios { anonymous }
import server/two_worlds
import ./campus {
  add_machine, add_researcher, admin, class, report, set_room, submit, upload_units,
}
import ./campus { new_job, with_server }
import ./timetable { Day }

with scenarios

// A researcher with a job that has a checkpoint, and the machine that's running it.
fn set_up(name: Str) -> Customer {
  set_room("{name}-lab", Day.all.map(day => class(day.name, "08:00", "10:00")))
  (researcher, pc) = (add_researcher(name), add_machine("{name}-pc", "{name}-lab"))
  id = submit(researcher, units: 3)
  _ = pc.post("/check-in", `{}`)
  _ = upload_units(pc, id, 1, 1)
  _ = report(pc, id, 1, 2)
  Customer {
    people: [researcher],
    staff: [admin(), pc],
    staff_only: ["/rooms/*", "/researchers/*", "/machines/*", "/check-in", "/jobs/:id/runs/*"],
    refused: [(pc, "/* except /check-in /jobs/:id/runs/* /healthz")],
  }
}

test "each route keeps researchers apart, and callers to their roles" {
  set_time_limit(5m)
  access_test.run(with_server, set_up)
}

test "no sequence of requests breaks a rule" (seed: request_search.Seed) {
  set_time_limit(5m)
  request_search.run(with_server, seed, name => {
    customer = set_up(name)
    Customer { people: customer.people + customer.staff }
  })
}

test "nobody else can tell that a researcher has a job, or how far it has got" {
  set_time_limit(5m)
  two_worlds.run(with_server, worlds => {
    set_room("lab", [])
    (hana, dawit) = (add_researcher("hana"), add_researcher("dawit"))
    (pc, other) = (add_machine("pc", "lab"), add_machine("other", "lab"))
    id = submit(dawit)
    _ = other.post("/check-in", `{}`)
    _ = upload_units(other, id, 1, 5)

    _ = worlds.secretly(owner: hana, outsiders: [dawit, other, anonymous()], () => {
      submitted = hana.post("/jobs", new_job())
      _ = pc.post("/check-in", `{}`)
      _ = upload_units(pc, submitted.text_at("id"), 1, 100)
      submitted
    })

    _ = submit(dawit)
    worlds.also_get(["/jobs?limit=1"])
  })
}
