// These tests break each rule in `State.rules` on purpose. The mutations never do, so nothing else
// would notice if a rule were weakened or removed.

// Ann organizes the group "floor", and Bo and Cy are in it.
fn sample_state() -> State {
  var sample = State {}
  name_group(edit sample, "Third floor")
  sample.roles.put(("floor", "ann"), :organizer)
  for person in ["bo", "cy"] { sample.roles.put(("floor", person), :member) }
  sample
}

fn name_group(edit db: State, name: GroupName) {
  db.groups.put("floor", Private("floor", Group { name, zone: "UTC", invitation_code: "code" }))
}

fn is_allowed(person: Str, make_edit: fn(edit State)) -> Bool {
  before = sample_state()
  var after = copy before, tx = saved_state.fake_tx(person, Moment.epoch())
  make_edit(edit after)
  saved_state.run_rules(before, after, edit tx)
  tx.broken_rule is none
}

test "nobody sets someone else's name" {
  expect is_allowed("bo", db => db.names.put("bo", "Bo"))
  expect not is_allowed("ann", db => db.names.put("bo", "Bo"))
}

test "only an organizer changes a group" {
  expect is_allowed("ann", db => name_group(edit db, "Roof"))
  expect not is_allowed(each("bo", "stranger"), db => name_group(edit db, "Roof"))
  expect not is_allowed("bo", db => db.groups.remove("floor"))
}

test "only an organizer promotes or removes people" {
  expect is_allowed("di", db => db.roles.put(("floor", "di"), :member))
  expect is_allowed("ann", db => db.roles.put(("floor", "bo"), :organizer))
  expect is_allowed("ann", db => db.roles.remove(("floor", "bo")))
  expect not is_allowed(each("bo", "cy"), db => db.roles.put(("floor", "bo"), :organizer))
  expect not is_allowed("cy", db => db.roles.remove(("floor", "bo")))
}

test "only a group's members change its places" {
  pho = Private("floor", Place { name: "Pho", note: "", walk_minutes: none })
  expect is_allowed("bo", db => db.places.put(("floor", "pho"), pho))
  expect not is_allowed("stranger", db => db.places.put(("floor", "pho"), pho))
}
