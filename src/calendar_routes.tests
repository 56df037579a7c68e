import tasks
import server/scenarios { power_loss, start }
import ./campus { add_machine, add_researcher, admin, entry, set_entry, set_room, with_server }

with scenarios

const exam =
  `{"kind":"class","starts":"2027-03-06T08:00","ends":"2027-03-06T12:00","rooms":["lab"]}`

const adwa = `{"kind":"holiday","starts":"2027-03-02T00:00","ends":"2027-03-03T00:00"}`

fn named(name: Str, sent: Str) -> Text { "\{\"name\":\"{name}\",{sent[1..]}" }

fn listed() -> Text { admin().get("/calendar").body }

fn put_exam() {
  set_room("lab", [])
  reply = admin().put("/calendar/exam", exam)
  expect reply.status() == 200 and reply.body == named("exam", exam)
}

test "entries are listed as they were sent, and survive a power cut" {
  with_server(() => {
    expect listed() == `{"entries":[]}`
    put_exam()
    expect admin().put("/calendar/adwa", adwa).body == named("adwa", adwa)
    both = "\{\"entries\":[{named("adwa", adwa)},{named("exam", exam)}]}"
    expect listed() == both
    power_loss()
    start([])
    expect listed() == both
  })
}

test "entries are listed by when they start, and then by name" {
  with_server(() => {
    set_entry("a", "class", "2027-03-02T00:01", "2027-03-03T00:00")
    set_entry("c", "holiday", "2027-03-01T24:00", "2027-03-02T24:00")
    set_entry("b", "power_cut", "2027-03-02T00:00", "2027-03-09T00:00")
    set_entry("d", "class", "2026-12-31T00:00", "2027-04-01T00:00")
    reply = admin().get("/calendar")
    expect List.filled_by(4, i => reply.text_at("entries.{i}.name")).join("") == "dbca"
    expect reply.text_at("entries.2.starts") == "2027-03-01T24:00"
  })
}

test "an entry is replaced whole, and stays until it's deleted" {
  with_server(() => {
    put_exam()
    expect admin().put("/calendar/exam", adwa).status() == 200
    expect listed() == "\{\"entries\":[{named("exam", adwa)}]}"
    expect admin().delete("/calendar/exam").status() == 204
    expect admin().delete("/calendar/exam").status() == 404
    expect listed() == `{"entries":[]}`
  })
}

test "an entry that makes no sense is refused, and changes nothing" {
  with_server(() => {
    put_exam()
    before = listed()
    for starts in [
      "2027-02-29T08:00",
      "2027-03-06T08:00Z",
      "2019-06-27T08:00",
      "2027-03-06T08:00:00",
      "2027-03-06 08:00",
      "2027-3-6T08:00",
      "2027-03-05T24:01",
      "2027-03-06",
      "2027-03-06T12:00",
      "2027-03-06T12:01",
    ] {
      expect admin().put("/calendar/exam", exam.replace("2027-03-06T08:00", starts)).status() == 400
    }

    for bad in [exam.replace("class", "exam"), exam.replace(`"lab"`, ""), `{"kind":"class"}`] {
      expect admin().put("/calendar/exam", bad).status() == 400
    }

    unknown = admin().put("/calendar/exam", exam.replace(`"lab"`, `"lab","attic"`))
    expect unknown.status() == 409 and unknown.text_at("error") == "unknown_room"
    expect admin().put("/calendar/Exam", exam).status() == 404
    expect listed() == before
  })
}

test "a time may be 730 days from now, and no more" {
  with_server(() => {
    set_entry("longest", "holiday", "2025-03-01T12:00", "2029-02-28T12:00")
    (starts, ends) =
      each(("2025-03-01T11:59", "2027-03-01T12:00"), ("2027-03-01T12:00", "2029-02-28T12:01"))
    expect admin().put("/calendar/longer", entry("holiday", starts, ends)).status() == 400
  })
}

test "a null for an entry's rooms is the same as leaving them out" {
  with_server(() => {
    reply = admin().put("/calendar/adwa", adwa.replace("}", `,"rooms":null}`))
    expect reply.status() == 200 and reply.body == named("adwa", adwa)
  })
}

test "an entry is refused first for its times, then for its rooms, and then for a full calendar" {
  with_server(() => {
    set_room("lab", [])
    for i in 0..200 { expect admin().put("/calendar/day{i}", adwa).status() == 200 }
    starts = "2027-03-02T00:00"
    too_late = entry("holiday", starts, "2030-03-03T00:00", ["attic"])
    expect admin().put("/calendar/new", too_late).status() == 400

    for (room, code) in [("attic", "unknown_room"), ("lab", "calendar_full")] {
      refused = admin().put("/calendar/new", entry("holiday", starts, "2027-03-03T00:00", [room]))
      expect refused.status() == 409 and refused.text_at("error") == code
    }
  })
}

test "only an administrator may use the calendar" {
  with_server(() => {
    put_exam()
    for caller in [add_researcher("hana"), add_machine("pc1", "lab")] {
      expect caller.put("/calendar/adwa", adwa).status() == 403
      expect caller.get("/calendar").status() == 403
      expect caller.delete("/calendar/exam").status() == 403
    }
  })
}

test "only one of two new entries gets the last place, and an old one can still be replaced" {
  with_server(() => {
    put_exam()
    for i in 0..198 { expect admin().put("/calendar/day{i}", adwa).status() == 200 }
    (a, b) = simulate(
      only: [],
      () => tasks.all(
        () => admin().put("/calendar/a", adwa),
        () => admin().put("/calendar/b", adwa),
      ),
    )

    expect (a.status(), b.status()) is (200, 409) | (409, 200)
    refused = admin().put("/calendar/c", adwa)
    expect refused.status() == 409 and refused.text_at("error") == "calendar_full"
    expect admin().put("/calendar/exam", adwa).status() == 200
    expect admin().get("/calendar").int_at("entries.size") == 200
  })
}
