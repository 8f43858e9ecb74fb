// Starting a manual, and the list of them.
import server/backend { Staff, Tx, User }
import ./access
import ./state { Limit, Manual, State, Title }

pub data Settings { title: Title, limit: Limit }
pub data Overview { key id: Text, settings: Settings }

export query list(user: User, db: State) -> List<Overview> {
  access.manual_ids(db, user).reversed().filter_map(id => {
    manual = try db.manuals.get(id)
    Overview { id, settings: Settings { title: manual.title, limit: manual.limit } }
  })
}

export mutation create(_: Staff, edit db: State, edit tx: Tx, settings: Settings) -> Text {
  id = tx.new_id()
  db.manuals.insert(id, Manual { title: settings.title, limit: settings.limit })
  id
}
