// These find each route by themselves, including any that's added later.
import server/access_test { Customer }
import server/request_search
import server/scenarios
import ./campus {
  add_machine, add_researcher, admin, class, report, set_room, submit, upload_units,
}
import ./campus { with_server }
import ./timetable { Day }

with scenarios

// A researcher with a job that has a checkpoint, and the machine that's running it.
fn set_up(name: Str) -> Customer {
  set_room("{name}-lab", Day.all.map(day => class(day.name, "08:00", "10:00")))
  (researcher, pc) = (add_researcher(name), add_machine("{name}-pc", "{name}-lab"))
  id = submit(researcher, units: 3)
  _ = pc.post("/check-in", `{}`)
  _ = upload_units(pc, id, 1, 1)
  _ = report(pc, id, 1, 2)
  Customer {
    people: [researcher],
    staff: [admin(), pc],
    staff_only: ["/rooms/*", "/researchers/*", "/machines/*", "/check-in", "/jobs/:id/runs/*"],
    refused: [(pc, "/* except /check-in /jobs/:id/runs/* /healthz")],
  }
}

test "each route keeps researchers apart, and callers to their roles" {
  set_time_limit(5m)
  access_test.run(with_server, set_up)
}

test "no sequence of requests breaks a rule" (seed: request_search.Seed) {
  set_time_limit(5m)
  request_search.run(with_server, seed, name => {
    customer = set_up(name)
    Customer { people: customer.people + customer.staff }
  })
}
