// These tests break each rule on purpose. The mutations never do, so nothing else would notice if a
// rule were weakened or removed.

fn named(name: Str) -> Release { Release { details: ReleaseDetails { name } } }

fn some_bug() -> Private<Bug> {
  Private("team", Bug { details: BugDetails { title: "Leak" }, filed_at: Moment.epoch() })
}

fn some_event(deed: Deed) -> Private<Event> {
  Private("team", Event { author_id: "ann", at: Moment.epoch(), deed })
}

fn held(stage: Stage, engineer_id: Text) -> Job { Job { stage, engineer_id } }

// Bug 1 is open in release a. Ann has claimed it in b and fixed it in c, and d is unaffected.
fn sample_state() -> State {
  var sample = State {}
  for id in ["a", "b", "c", "d"] { sample.releases.insert(id, named(id)) }
  sample.upgrades.insert(("a", "b"), ())
  sample.bugs.insert(1, some_bug())
  sample.jobs.insert((1, "b"), held(:claimed, "ann"))
  sample.jobs.insert((1, "c"), held(:fixed, "ann"))
  sample.jobs.insert((1, "d"), Job { stage: :unaffected })
  sample.history.insert((1, "first"), some_event(:filed))
  sample
}

table role_of(user_id: Str) -> Role {
  "lead"     => :lead
  "stranger" => :waiting
  else       => :engineer
}

// The name of the first rule that the edit breaks.
fn broken_rule(user_id: Str, make_edit: fn(edit State)) -> Text? {
  rule_broken_from(sample_state(), user_id, make_edit)
}

fn rule_broken_from(before: State, user_id: Str, make_edit: fn(edit State)) -> Text? {
  var after = copy before
  var tx = saved_state.fake_tx(user_id, Moment.epoch(), role_of(user_id).rank())
  make_edit(edit after)
  saved_state.run_rules(before, after, edit tx)
  tx.broken_rule.map(rule => "{rule}")
}

fn is_allowed(user_id: Str, make_edit: fn(edit State)) -> Bool {
  broken_rule(user_id, make_edit) is none
}

// Adds an event too, so that a test of another rule isn't refused for the lack of one.
fn set_job(edit db: State, key: (Int, Text), job: Job?) {
  if job is some(saved) { db.jobs.put(key, saved) } else { db.jobs.remove(key) }
  db.history.put((key.0, "second"), some_event(:edited))
}

test "someone who has no name gets one from themselves or a lead" {
  expect is_allowed(each("ann", "lead"), db => db.names.put("ann", "Ann"))
  expect not is_allowed("bo", db => db.names.put("ann", "Ann"))
}

test "an invitation can't name a sender who isn't a lead" {
  expect broken_rule("lead", db => db.senders.put("cy", "nobody"))
    == "an unused invitation's sender is a lead who isn't disabled"
}

test "only a lead changes or removes anyone's name" {
  (user_id, whose) = (each("lead", "ann", "stranger"), each("lead", "ann", "stranger"))
  var before = sample_state()
  before.names.put(whose, "Before")
  expect (rule_broken_from(before, user_id, db => db.names.put(whose, "After")) is none)
    == (user_id == "lead")
  expect (rule_broken_from(before, user_id, db => db.names.remove(whose)) is none)
    == (user_id == "lead")
}

test "only a lead can change the releases" {
  expect is_allowed("lead", db => db.releases.put("new", named("new")))
  expect not is_allowed(each("ann", "stranger"), db => db.releases.put("new", named("new")))
}

test "no release is given another's name" {
  id = each("a", "new")
  expect is_allowed("lead", db => db.releases.put(id, named("z")))
  expect not is_allowed("lead", db => db.releases.put(id, named("b")))
}

test "only a lead can change a release's support" {
  user_id = each("lead", "ann", "stranger")
  expect is_allowed(user_id, db => db.releases.put("a", Release { ..named("a"), support: :ended }))
    == (user_id == "lead")
}

test "only a lead can change the upgrades" {
  expect is_allowed("lead", db => db.upgrades.remove(("a", "b")))
  expect not is_allowed("ann", db => db.upgrades.remove(("a", "b")))
}

test "an upgrade joins two different releases that exist" {
  expect is_allowed("lead", db => db.upgrades.put(("b", "a"), ()))
  expect not is_allowed("lead", db => db.upgrades.put(each(("a", "a"), ("a", "x"), ("x", "a")), ()))
  expect not is_allowed("lead", db => db.releases.remove(each("a", "b")))
}

test "only a lead can change the bugs" {
  expect is_allowed("lead", db => db.bugs.put(2, some_bug()))
  expect not is_allowed("ann", db => db.bugs.put(2, some_bug()))
}

test "a job's bug and release exist" {
  expect broken_rule("lead", db => set_job(edit db, each((2, "a"), (1, "x")), Job {}))
    == "a job's bug and release exist"
  expect not is_allowed("lead", db => db.bugs.remove(1))
  expect not is_allowed("lead", db => db.releases.remove("d"))
}

test "an event's bug exists" {
  expect not is_allowed("lead", db => db.history.put((2, "first"), some_event(:filed)))
}

test "a bug takes both its jobs and its history with it" {
  (keeps_jobs, keeps_history) = (each(false, true), each(false, true))
  is_deleted = is_allowed("lead", db => {
    db.bugs.remove(1)
    if not keeps_jobs { db.jobs.clear() }
    if not keeps_history { db.history.clear() }
  })

  expect is_deleted == not (keeps_jobs or keeps_history)
}

test "only a lead says whether a release is affected" {
  user_id = each("lead", "ann")
  ruling = Job { stage: :unaffected }
  expect is_allowed(user_id, db => set_job(edit db, (1, each("a", "b")), ruling))
    == (user_id == "lead")
  expect is_allowed(user_id, db => set_job(edit db, (1, "d"), none)) == (user_id == "lead")
}

test "nobody gets a job except by claiming it while it's free" {
  expect is_allowed("bo", db => set_job(edit db, (1, "a"), held(:claimed, "bo")))
  expect not is_allowed(each("ann", "lead"), db => set_job(edit db, (1, "a"), held(:claimed, "bo")))
  expect not is_allowed(
    "lead",
    db => set_job(edit db, (1, each("b", "c", "d")), held(:claimed, "lead")),
  )
  expect broken_rule("stranger", db => db.jobs.put((1, "a"), held(:claimed, "stranger")))
    == "only the team can change jobs or write notes"
}

test "only the engineer who has a job can mark it done" {
  expect is_allowed("ann", db => set_job(edit db, (1, "b"), held(:fixed, "ann")))
  expect not is_allowed("ann", db => set_job(edit db, (1, "a"), held(:fixed, "ann")))
  expect not is_allowed("lead", db => set_job(edit db, (1, "b"), held(:fixed, each("ann", "lead"))))
}

test "only a lead can change someone else's job" {
  user_id = each("lead", "ann", "bo")
  expect is_allowed(user_id, db => set_job(edit db, (1, each("b", "c")), Job {}))
    == (user_id != "bo")
}

test "the team adds to a bug's history, and nobody rewrites it" {
  expect is_allowed("ann", db => db.history.put((1, "second"), some_event(:edited)))
  expect not is_allowed("stranger", db => db.history.put((1, "second"), some_event(:edited)))
  expect not is_allowed("lead", db => db.history.put((1, "first"), some_event(:edited)))
  expect not is_allowed("lead", db => db.history.remove((1, "first")))
}

test "a job can't change without an event in its own bug's history" {
  unrecorded = "a change to a job adds to its bug's history"
  expect broken_rule("bo", db => db.jobs.put((1, "a"), held(:claimed, "bo"))) == unrecorded
  expect broken_rule("lead", db => db.jobs.remove((1, "c"))) == unrecorded
  expect unrecorded == broken_rule("lead", db => {
    db.jobs.remove((1, "c"))
    db.bugs.put(2, some_bug())
    db.history.put((2, "first"), some_event(:filed))
  })
}

fn branch_with_fix(edit db: State, id: Text, parent_id: Text) {
  ancestors: List<Ancestor> = [Ancestor { id: parent_id, name: parent_id }]
  db.releases.put(id, Release { ..named(id), branched_from: parent_id, ancestors })
  set_job(edit db, (1, id), Job { ..held(:fixed, "ann"), times_copied: 1 })
}

test "only a new branch inherits a fix, and only one that its parent has" {
  expect is_allowed("lead", db => branch_with_fix(edit db, "new", "c"))
  expect not is_allowed("lead", db => branch_with_fix(edit db, "new", "b"))
  expect not is_allowed("lead", db => branch_with_fix(edit db, "a", "c"))
}

test "an inherited fix is marked as a copy" {
  expect not is_allowed("lead", db => {
    branch_with_fix(edit db, "new", "c")
    db.jobs.put((1, "new"), held(:fixed, "ann"))
  })
}

test "no copy outlasts the fix that it was taken from" {
  var before = sample_state()
  branch_with_fix(edit before, "new", "c")
  reopened: List<Text> = each(["c"], ["new"], ["c", "new"])
  broken = rule_broken_from(before, "ann", db => {
    for id in reopened { db.jobs.put((1, id), Job {}) }
    db.history.put((1, "third"), some_event(:edited))
  })

  expect (broken is none) == reopened.has("new")
}

test "a claim, a fix or a ruling can't go with its release unrecorded" {
  (id, is_recorded) = (each("a", "b", "c", "d"), each(false, true))
  var before = sample_state()
  before.upgrades.clear()
  before.jobs.put((1, "a"), Job { revision: 2 })
  broken = rule_broken_from(before, "lead", db => {
    if is_recorded { set_job(edit db, (1, id), none) } else { db.jobs.remove((1, id)) }
    db.releases.remove(id)
  })

  expect (broken is none) == (is_recorded or id == "a")
}
