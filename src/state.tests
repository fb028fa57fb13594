// These tests break each rule on purpose. The mutations never do, so nothing else would notice if a
// rule were weakened or removed.

const some_release = Release { details: ReleaseDetails { name: "Some release" } }

fn sample_state() -> State {
  var sample = State {}
  for id in ["a", "b", "c", "d"] { sample.releases.insert(id, some_release) }
  sample.upgrades.insert(("a", "b"), ())
  sample
}

table role_of(user_id: Str) -> Role {
  "lead"     => :lead
  "stranger" => :waiting
  else       => :engineer
}

fn is_allowed(user_id: Str, make_edit: fn(edit State)) -> Bool {
  before = sample_state()
  var after = copy before
  var tx = saved_state.fake_tx(user_id, Moment.epoch(), role_of(user_id).rank())
  make_edit(edit after)
  saved_state.run_rules(before, after, edit tx)
  tx.broken_rule is none
}

test "only a lead can set someone else's name" {
  expect is_allowed(each("ann", "lead"), db => db.names.put("ann", "Ann"))
  expect not is_allowed("bo", db => db.names.put("ann", "Ann"))
}

test "only a lead can change the releases" {
  expect is_allowed("lead", db => db.releases.put("new", some_release))
  expect not is_allowed(each("ann", "stranger"), db => db.releases.put("new", some_release))
}

test "only a lead can change the upgrades" {
  expect is_allowed("lead", db => db.upgrades.remove(("a", "b")))
  expect not is_allowed("ann", db => db.upgrades.remove(("a", "b")))
}

test "an upgrade joins two different releases that exist" {
  expect is_allowed("lead", db => db.upgrades.put(("b", "a"), ()))
  expect not is_allowed("lead", db => db.upgrades.put(each(("a", "a"), ("a", "x"), ("x", "a")), ()))
  expect not is_allowed("lead", db => db.releases.remove(each("a", "b")))
}
