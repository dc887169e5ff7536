// The dam's drains, which an engineer sets up.
import calls { Edit }
import server/backend { Staff, Tx, User }
import ../share/naming
import ./state { Note, State }

pub type Name = state.Name

pub data Details { name: Name, location: Note = "", is_retired: Bool = false }
pub data Drain { key id: Text, details: Details }

fn details_of(saved: state.Drain) -> Details {
  Details { name: saved.name, location: saved.location, is_retired: saved.is_retired }
}

pub fn find(db: State, id: Str) -> Drain {
  saved = db.drains.get(id) else fail calls.not_found("There's no such drain.")
  Drain { id, details: details_of(saved) }
}

pub fn all(db: State) -> List<Drain> {
  claim result.size == db.drains.entries().size
  claim every i, (id, saved) in db.drains.entries() {
    result[i].id == id and result[i].details.is_retired == saved.is_retired
  }

  db.drains.all().to_list().map(((id, saved)) => Drain { id, details: details_of(saved) })
}

export query list(_user: User, db: State) -> List<Drain> { all(db) }

export mutation add(_staff: Staff, edit db: State, edit tx: Tx, details: Details) -> Text {
  id = tx.new_id()
  save(edit db, id, details)
  id
}

export mutation update(_staff: Staff, edit db: State, id: Text, change: Edit<Details>) -> Details {
  details = change.over(find(db, id).details)
  save(edit db, id, details)
  details
}

// A drain may keep its name, even if an earlier release let another have one like it.
fn save(edit db: State, id: Str, details: Details) {
  Details { name, location, is_retired } = details
  is_new_name = db.drains.get(id)?.name != name
  for other in all(db) {
    if is_new_name and other.id != id and naming.key_of(other.details.name) == naming.key_of(name) {
      fail calls.invalid("There's already a drain called {other.details.name}.", field: "name")
    }
  }

  db.drains.put(id, state.Drain { name, location, is_retired })
}
