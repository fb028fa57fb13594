// Checks what each screen is sent against model.tests.
import server/scenarios { TestClient }
import ../share/work { Move }
import ./board { Bug, Job, Warning }
import ./history
import ./model { Model, Who }
import ./releases

// One person's look at the work. `columns` has the releases' names, in the order that they're
// shown.
type Look { model: Model, who: Who, client: TestClient, columns: List<Text> }

pub fn check_screens(model: Model, who: Who, client: TestClient) {
  look = Look { model, who, client, columns: checked_releases(model, client) }
  for number in 1..=model.bugs_filed { look.check_bug_screen(number) }
}

// The model doesn't say which order they come in, so long as upgrades go from left to right.
fn checked_releases(model: Model, client: TestClient) -> List<Text> {
  listed = client.send(Server.releases.list())
  names = listed.map(release => Text(release.details.name))
  expect names.sorted() == model.releases.sorted()
  for i, from in names {
    for j, to in names {
      expect listed[i].upgrades_to.has(listed[j].id) == model.upgrades.has((from, to))
      if model.reaches(from, to, names.size) { expect i < j or model.reaches(to, from, names.size) }
    }
  }

  names
}

fn Look.check_bug_screen(self, number: Int) {
  events = @client.send(Server.history.of_bug(number)).map(entry => (entry.author, entry.deed))
  bug = @model.bugs.get(number) else {
    expect @client.send(Server.board.bug(number)) fails e and e.kind is :not_found
    expect events.is_empty()
    return
  }

  expect events.reversed() == bug.history.map(((who, deed)) => (Text(who.shown_as), deed))
  shown = @client.send(Server.board.bug(number))
  expect shown.number == number
  @check_bug(shown)
}

fn Look.check_bug(self, bug: Bug) {
  expect bug.details.title == "Bug {bug.number}"
  expect bug.details.severity == @model.bugs[bug.number].severity
  expect bug.jobs.map(job => job.release) == @columns
  for job in bug.jobs { @check_job(bug.number, job) }
}

fn Look.check_job(self, number: Int, job: Job) {
  plain = @model.bugs[number].jobs[job.release]
  expect job.version.bug == number and job.stage == plain.stage
  expect job.engineer == plain.engineer.map(who => Text(who.shown_as))
  expect job.is_mine == (plain.engineer == @who)
  expect job.moves == Move.all.filter(move => plain.after(@who, move) is not none)
  expect job.warnings.map(warning => @checked_ends(warning)).sorted()
    == @model.at_risk(number, job.release).map(from => (from, job.release))
}

// Any shortest way between its ends will do.
fn Look.checked_ends(self, warning: Warning) -> (Text, Text) {
  stops = warning.stops
  (from, to) = (stops[0], stops[stops.size - 1])
  for i in 1..stops.size { expect @model.upgrades.has((stops[i - 1], stops[i])) }
  expect not @model.reaches(from, to, stops.size - 2)
  (from, to)
}
