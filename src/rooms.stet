// The routes for rooms and their timetables.
import error
import json { Json }
import server/http { Request, Response }
import server/verbs { Verbs }
import ./access { Admin }
import ./state { database, Name, Room }
import ./timetable { Timetable }

pub fn add_routes(edit router: http.Router<Text>) {
  router.write("PUT /rooms/:name", set)
  router.read("GET /rooms/:name", show)
}

data RoomJson is Json { classes: Timetable }

fn set(admin: Admin, request: Request, name: Name, sent: RoomJson) -> Response {
  database.write(request, admin, (state, _) => {
    state.rooms.put(name, Room { classes: sent.classes })
    http.json_of(200, sent)
  })
}

fn show(_: Admin, request: Request, name: Name) -> RoomJson {
  room = error.found(database.read(request, state => state.rooms.get(name)))
  RoomJson { classes: room.classes }
}
