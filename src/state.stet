// The museum's saved records.
import server/saved_state
import server/store
import ./refusal { Refusal }
import ./units { Lux, Name }

const max_rooms = 1_000

pub data Room { maximum: Lux }

pub type State { pub readonly rooms: store.Table<Name, Room> = store.Table() }

pub State is store.Tables

pub const database = saved_state.Database<State>.new()

pub State is saved_state.Stored {
  fn rules(_before: State, _after: State, edit _tx: saved_state.Tx) {}
}

// ## Places

pub fn State.add_room(edit self, name: Name, maximum: Lux) {
  if @rooms.has(name) { fail Refusal.exists(name) }
  if @rooms.size() >= max_rooms { fail Refusal.full("rooms") }
  @rooms.insert(name, Room { maximum })
}
