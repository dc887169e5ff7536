// The dam's name, and how its readings are compared.
import calls { Edit }
import server/backend { Staff, User }
import ../share/comparing { Percent, Reach, Tolerance }
import ./state { Name, State }

pub data Settings { name: Name, reach: Reach, margin: Percent }

pub fn settings_of(db: State) -> Settings {
  Settings { name: db.dam_name, reach: db.tolerance.reach, margin: db.tolerance.margin }
}

export query settings(_user: User, db: State) -> Settings { settings_of(db) }

// No comparison is saved, so a new tolerance applies to every reading at once.
export mutation update(_staff: Staff, edit db: State, change: Edit<Settings>) -> Settings {
  Settings { name, reach, margin } = change.over(settings_of(db))
  db.dam_name = name
  db.tolerance = Tolerance { reach, margin }
  settings_of(db)
}
