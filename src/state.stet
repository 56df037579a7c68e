// The stored data, and the rules that every change to it has to pass.
import server/saved_state
import server/store
import ./timetable { Timetable }

const name_characters = ascii_set("abcdefghijklmnopqrstuvwxyz0123456789-_")

pub type Name = Text
  where 1 <= it.size <= 64 and it.bytes.all(byte => name_characters.has(byte)),
    "must be 1 to 64 lower-case letters, digits, - or _"

pub data Room { classes: Timetable }

pub type State {
  pub rooms: store.Table<Text, Room> = store.Table(),  // by name
}

pub State is store.Tables

pub const database = saved_state.Database<State>.new()

pub State is saved_state.Stored {
  fn rules(_before: State, after: State, edit _tx: saved_state.Tx) {
    // A new table won't compile until it's listed here. Give it a rule, or write `name: _`.
    State { rooms: _ } = after
  }
}
