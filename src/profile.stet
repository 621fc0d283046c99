// A member's place on campus: the group that they're drawn from, and the buildings that they use.
import calls
import server/backend { Tx, User }
import ../share/groups { Group }
import ./access
import ./state { State }

// With a roll, someone who has no group isn't on it.
pub data Profile { group: Group?, building_ids: List<Text>, is_from_roll: Bool = false }

export query mine(user: User, db: State) -> Profile {
  Profile {
    group: db.group_of(user.id),
    building_ids: db.buildings.all().keys().filter(id => db.uses_building(user.id, id)),
    is_from_roll: db.has_roll(),
  }
}

// A group is chosen once. Otherwise people could move to whichever has the best odds.
export mutation choose_group(user: User, edit db: State, group: Group) {
  access.check_no_roll(db)
  if db.groups.get(user.id) is some(chosen) and chosen != group {
    fail calls.forbidden("You've already chosen your group. Ask an admin to correct it.")
  }

  db.groups.put(user.id, group)
}

export mutation set_building(
  user: User,
  edit db: State,
  edit tx: Tx,
  building_id: Text,
  is_used: Bool,
) {
  access.check_no_roll(db)
  if not db.buildings.has(building_id) {
    fail calls.not_found("That building is no longer listed.")
  }

  key = (building_id, user.id)
  if is_used { db.building_users.put(key, tx.now) } else { db.building_users.remove(key) }
}
