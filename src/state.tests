// These tests break each rule in `State.rules` on purpose. The mutations never do, so nothing else
// would notice if a rule were weakened or removed.

fn sample_state() -> State {
  var sample = State {}
  sample.agencies.insert("north", Agency { name: "North", rate: 20 })
  sample
}

fn is_allowed(user_id: Str, role: Role, make_edit: fn(edit State)) -> Bool {
  before = sample_state()
  var after = copy before, tx = saved_state.fake_tx(user_id, Moment.epoch(), role.rank())
  make_edit(edit after)
  saved_state.run_rules(before, after, edit tx)
  tx.broken_rule is none
}

test "only staff can set someone else's name" {
  expect is_allowed("ann", :recruiter, db => db.names.put("ann", "Ann"))
  expect not is_allowed("bo", :recruiter, db => db.names.put("ann", "Ann"))
  expect is_allowed("hal", :staff, db => db.names.put("ann", "Ann"))
}

test "only an admin adds or edits an agency, and none is removed" {
  (id, agency) = (each("north", "west"), Agency { name: "West", rate: 25 })
  expect is_allowed("ada", :admin, db => db.agencies.put(id, agency))
  expect not is_allowed("hal", :staff, db => db.agencies.put(id, agency))
  expect not is_allowed("ada", :admin, db => db.agencies.remove("north"))
}

test "only staff say which agency a recruiter works for" {
  expect is_allowed("hal", :staff, db => db.recruiters.put("wes", "north"))
  expect not is_allowed("wes", :recruiter, db => db.recruiters.put("wes", "north"))
}

test "only an admin sets the terms" {
  expect is_allowed("ada", :admin, db => { db.terms.introduction_days = 1 })
  expect not is_allowed("hal", :staff, db => { db.terms.introduction_days = 1 })
}
