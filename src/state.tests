// These tests break each rule on purpose. The mutations never do, so nothing else would notice if a
// rule were weakened or removed.

const some_release = Release { details: ReleaseDetails { name: "Some release" } }

fn sample_state() -> State {
  var sample = State {}
  for id in ["a", "b", "c", "d"] { sample.releases.insert(id, some_release) }
  sample
}

table role_of(user_id: Str) -> Role {
  "lead"     => :lead
  "stranger" => :waiting
  else       => :engineer
}

fn is_allowed(user_id: Str, make_edit: fn(edit State)) -> Bool {
  before = sample_state()
  var after = copy before
  var tx = saved_state.fake_tx(user_id, Moment.epoch(), role_of(user_id).rank())
  make_edit(edit after)
  saved_state.run_rules(before, after, edit tx)
  tx.broken_rule is none
}

test "only a lead can set someone else's name" {
  expect is_allowed(each("ann", "lead"), db => db.names.put("ann", "Ann"))
  expect not is_allowed("bo", db => db.names.put("ann", "Ann"))
}

test "only a lead can change the releases" {
  expect is_allowed("lead", db => db.releases.put("new", some_release))
  expect not is_allowed(each("ann", "stranger"), db => db.releases.put("new", some_release))
}
