// The campus's buildings. Managers keep the list, and anyone can read it.
import calls
import server/backend { Tx, User }
import ./access
import ./likeness
import ./state { BuildingName, State }

pub data Building { key id: Text, name: Text }

export query list(_user: User?, db: State) -> List<Building> by anyone { by_name(db) }

pub fn by_name(db: State) -> List<Building> {
  buildings = db.buildings.all().map(row => Building { id: row.key(), name: row.value() })
  buildings.sorted_by(building => likeness.key(building.name))
}

export mutation add(user: User, edit db: State, edit tx: Tx, name: BuildingName) {
  access.check_manager(user)

  // This isn't in BuildingName, since an earlier release may have saved such a name.
  if name.has(';') {
    fail calls.invalid(
      "A name can't have a semicolon, since a roll separates buildings by semicolons.",
      field: "name",
    )
  }

  if db.buildings.all().values().any(other => likeness.key(other) == likeness.key(name)) {
    fail calls.invalid("That building is already listed.", field: "name")
  }

  db.buildings.insert(tx.new_id(), name)
}

export mutation remove(user: User, edit db: State, id: Text) {
  access.check_manager(user)
  if db.questions.count_by(it => it.building, id) > 0 {
    fail calls.invalid("There's a question about that building, so it has to stay listed.")
  }

  if db.roll_names(id) {
    fail calls.invalid("The campus's roll names that building, so it has to stay listed.")
  }

  _ = db.building_users.remove_range(:under(id))
  db.buildings.remove(id)
}
