// These tests break each rule in rules.stet on purpose. The mutations never do, so nothing else
// would notice if a rule were weakened or removed.

// Returns the name of the rule that the edit breaks, or none if it's allowed.
fn broken_by(user_id: Str, role: Role = :member, make_edit: fn(edit State)) -> Text? {
  var before = State {}
  before.groups.put("ann", :student)
  before.buildings.put("library", "Library")
  var after = copy before, tx = saved_state.fake_tx(user_id, Moment.epoch(), role.rank())
  make_edit(edit after)
  saved_state.run_rules(before, after, edit tx)
  tx.broken_rule.map(rule => "{rule.text()}")
}

test "only an admin can set someone else's name" {
  expect broken_by("ann", db => db.names.put("ann", "Ann")) is none
  expect broken_by("bo", :admin, db => db.names.put("ann", "Ann")) is none
  expect broken_by("bo", :manager, db => db.names.put("ann", "Ann"))
    == "only an admin can set someone else's name"
}

test "only a manager can change the list of buildings" {
  expect broken_by("mo", :manager, db => db.buildings.put("gym", "Gym")) is none
  expect broken_by("ann", db => db.buildings.put("gym", "Gym"))
    == "only a manager can change the list of buildings"
}

test "only an admin can change a group once it's chosen" {
  rule = "only an admin can change a group once it's chosen"
  expect broken_by("bo", db => db.groups.put("bo", :staff)) is none
  expect broken_by("al", :admin, db => db.groups.put("ann", :staff)) is none
  expect broken_by("ann", db => db.groups.put("ann", :staff)) == rule
  expect broken_by("mo", :manager, db => db.groups.put("bo", :staff)) == rule
}

test "each member says which buildings they use" {
  expect broken_by("bo", db => db.building_users.put(("library", "bo"), Moment.epoch())) is none
  expect broken_by("mo", :manager, db => db.building_users.put(("library", "bo"), Moment.epoch()))
    == "each member says which buildings they use"
}
