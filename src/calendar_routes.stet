// The routes by which an administrator keeps the calendar.
import error
import format
import json { Json }
import server/http { Request, Response }
import server/verbs { Verbs }
import ./access { Admin }
import ./availability
import ./calendar { Entry }
import ./state { database, max_entries, Name }
import ./week { one_day }

pub fn add_routes(edit router: http.Router<Text>) {
  // allow(mass-assignment): an administrator sets every field of an entry
  router.write("PUT /calendar/:name", set)
  router.read("GET /calendar", list)
  router.write("DELETE /calendar/:name", remove)
}

// This catches a year of the Ethiopian calendar, which is seven or eight behind.
const reach = one_day * 730

data NamedEntry is Json { name: Text, entry: format.Flat<Entry> }
data EntryList is Json { entries: List<NamedEntry> }

fn set(admin: Admin, request: Request, name: Name, sent: Entry) -> Response {
  database.write(request, admin, (state, tx) => {
    now = availability.times_at(tx.now).now
    if sent.starts.moment() < now - reach or sent.ends.moment() > now + reach {
      fail error.bad_request("Times must be within 730 days of now, by the Gregorian calendar.")
    }

    if sent.rooms is some(rooms) and not rooms.all(room => state.rooms.has(room)) {
      fail error.conflict("Set each room's timetable first.", code: "unknown_room")
    }

    if not state.calendar.has(name) and state.calendar.size() >= max_entries {
      fail error.conflict("Delete an entry first.", code: "calendar_full")
    }

    state.calendar.put(name, sent)
    http.json_of(200, NamedEntry { name, entry: format.Flat(sent) })
  })
}

fn list(_: Admin, request: Request) -> EntryList {
  database.read(request, state => {
    // The rows come by name, and a sort keeps that order for a tie.
    var entries = state.calendar.all().map(row => {
      NamedEntry { name: row.key(), entry: format.Flat(row.value()) }
    })

    entries.sort_by(it => it.entry.value.starts.moment())
    EntryList { entries }
  })
}

fn remove(admin: Admin, request: Request, name: Name) -> Response {
  database.write(request, admin, (state, _) => {
    if not state.calendar.has(name) { fail error.not_found() }
    state.calendar.remove(name)
    http.empty(204)
  })
}
