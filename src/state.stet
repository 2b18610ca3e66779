// What the server saves, and the rules that every change to it has to follow.
import server/saved_state
import server/store
import ./protocol { Edition }
import ./sheets { Identity }

// A sheet's name and one of its versions.
type EditionKey = (Text, Int)

data Published { identity: Identity }

pub type State { editions: store.Table<EditionKey, Published> = store.Table() }

pub State is store.Tables

pub const database = saved_state.Database<State>.new()

pub State is saved_state.Stored {
  fn rules(_before: State, _after: State, edit _tx: saved_state.Tx) {}
}

pub fn State.current_edition(self, name: Str) -> Edition? {
  var newest_first = @editions.all().under(name).reversed()
  row = try newest_first.next()
  Edition { version: row.key().1, identity: row.value().identity }
}
