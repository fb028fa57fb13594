// Checks what each screen is sent against model.tests.
import extra/data_table { Query }
import server/scenarios { TestClient }
import ../share/work { Move, Progress, Severity }
import ./board { Bug, Job, Warning }
import ./grid { Totals }
import ./hazards
import ./history
import ./model { Model, PlainJob, Who }
import ./queue { QueuedJob }
import ./releases
import ./support

// One person's look at the work. `ids` has each release's id by name, in the order that they're
// shown.
type Look { model: Model, who: Who, client: TestClient, ids: Map<Text, Text> }

pub fn check_screens(model: Model, who: Who, client: TestClient) {
  look = Look { model, who, client, ids: checked_releases(model, client) }
  for number in 1..=model.bugs_filed { look.check_bug_screen(number) }
  look.check_grid("", look.rows())
  look.check_jobs_list("", look.jobs_left())
  look.check_report()
}

// Tries each value of each filter.
pub fn check_filters(model: Model, who: Who, client: TestClient) {
  look = Look { model, who, client, ids: checked_releases(model, client) }
  (rows, jobs) = (look.rows(), look.jobs_left())
  for severity in Severity.all {
    filter = "severity:{severity.name}"
    look.check_grid(filter, rows.filter(number => model.bugs[number].severity == severity))
    look.check_jobs_list(filter, jobs.filter(it => model.bugs[it.bug].severity == severity))
  }

  for progress in Progress.all {
    look.check_grid("progress:{progress.name}", rows.filter(it => look.progress(it) == progress))
  }

  for name, id in look.ids {
    look.check_jobs_list("release:{id}", jobs.filter(it => it.release == name))
  }

  look.check_jobs_list("holder:shelved", look.cells().filter(it => it.is_shelved))
  look.check_jobs_list("holder:me", jobs.filter(it => it.job.engineer == who))
  look.check_jobs_list("holder:nobody", jobs.filter(it => it.job.stage is :open))
  look.check_jobs_list(
    "holder:others",
    jobs.filter(it => it.job.stage is :claimed and it.job.engineer != who),
  )
}

// ## What the screens should have

data Cell { bug: Int, release: Text, job: PlainJob, at_risk: List<Text>, is_shelved: Bool }

fn Cell.is_warned(self) -> Bool { @at_risk.size > 0 }

fn Cell.is_lost_between(self, ends: (Text, Text)) -> Bool {
  @at_risk.has(ends.0) and @release == ends.1
}

// The worst first, and then the oldest.
fn Look.bugs(self) -> List<Int> {
  Severity.all.flat_map(severity => {
    @model.bugs.keys().sorted().filter(number => @model.bugs[number].severity == severity)
  })
}

fn Look.cells(self) -> List<Cell> {
  @bugs().flat_map(bug => @ids.keys().map(release => {
    Cell {
      bug,
      release,
      job: @model.bugs[bug].jobs[release],
      at_risk: @model.at_risk(bug, release),
      is_shelved: @model.is_shelved(bug, release),
    }
  }))
}

fn Look.jobs_left(self) -> List<Cell> {
  left = @cells().filter(it => it.job.stage is :open | :claimed and not it.is_shelved)
  left.filter(it => it.is_warned()) + left.filter(it => not it.is_warned())
}

fn Look.progress(self, number: Int) -> Progress {
  first = @jobs_left().first_where(it => it.bug == number) else return :finished
  if first.is_warned() { :warned } else { :under_way }
}

fn Look.is_hidden(self, release: Text) -> Bool {
  @model.support(release) is :ended
    and not @bugs().any(number => @model.is_claimed_or_warned(number, release))
}

fn Look.rows(self) -> List<Int> {
  [Progress.warned, :under_way, :finished].flat_map(
    progress => @bugs().filter(number => @progress(number) == progress)
  )
}

// ## The grid, the Jobs list and the releases' report

const page_size = 5

fn last_page<T>(all: [T]) -> Int { max(1, all.size.ceil_div(page_size)) }

fn on_page<T: Copy + Owned>(all: [T], page: Int) -> List<T> {
  all[(page - 1) * page_size..min(page * page_size, all.size)]
}

// Deals out three cards, each to the most urgent of the bugs that have had the fewest.
fn cards_among(warned: [Cell]) -> List<Cell> {
  var dealt = List<Cell>()
  for _ in 0..3 {
    rest = warned.filter(it => not dealt.has(it))
    dealt.push(rest.min_by(it => dealt.count(card => card.bug == it.bug)) else break)
  }

  warned.filter(it => dealt.has(it))
}

fn Look.check_grid(self, filter: Str, rows: [Int]) {
  (cells, warned) =
    (@cells().filter(it => not it.is_shelved), @jobs_left().filter(it => it.is_warned()))
  for page in 1..=last_page(rows) {
    shown = @client.send(Server.grid.overview(Query { filter, page, page_size }))
    expect shown.columns.map(it => (it.name, it.id)) == @ids.map((name, id) => (name, id))
    expect shown.columns.map(it => it.is_dormant) == @ids.keys().map(name => @is_hidden(name))
    expect shown.bugs.total == rows.size
    expect shown.bugs.rows.map(bug => bug.number) == on_page(rows, page)
    for bug in shown.bugs.rows { @check_bug(bug) }

    @check_queued(shown.first_jobs, cards_among(warned))
    expect shown.totals == Totals {
      warned: warned.size,
      unclaimed: cells.count(it => it.job.stage is :open),
      mine: cells.count(it => it.job.stage is :claimed and it.job.engineer == @who),
      fixed: cells.count(it => it.job.stage is :fixed),
      affected: cells.count(it => it.job.stage is :open | :claimed | :fixed),
      shelved: @cells().size - cells.size,
    }
  }
}

fn Look.check_jobs_list(self, filter: Str, jobs: [Cell]) {
  for page in 1..=last_page(jobs) {
    shown = @client.send(Server.queue.page(Query { filter, page, page_size }))
    expect shown.total == jobs.size
    @check_queued(shown.rows, on_page(jobs, page))
  }
}

fn Look.check_queued(self, shown: [QueuedJob], cells: [Cell]) {
  expect shown.map(it => (it.job.version.bug, it.job.release))
    == cells.map(it => (it.bug, it.release))
  for queued in shown {
    number = queued.job.version.bug
    expect queued.title == "Bug {number}" and queued.severity == @model.bugs[number].severity
    @check_job(number, queued.job)
  }
}

fn Look.check_report(self) {
  (report, jobs) = (@client.send(Server.hazards.report()), @jobs_left())
  expect report.backlogs.map(it => (it.release_id, it.left, it.warned)) == @ids.map((name, id) => {
    here = jobs.filter(it => it.release == name)
    (id, Int(here.size), Int(here.count(it => it.is_warned())))
  })

  expect report.backlogs.map(it => it.shelved)
    == @ids.keys().map(name => Int(@bugs().count(number => @model.is_shelved(number, name))))

  // Each pair of releases is listed once, in the place of its most urgent job.
  ends = report.hazards.map(hazard => @checked_ends(hazard.path))
  risky = Set.of(jobs.flat_map(it => it.at_risk.map(from => (from, it.release))))
  expect ends.size == risky.size and Set.of(ends) == risky
  places = ends.filter_map(pair => jobs.find_where(it => it.is_lost_between(pair)))
  expect places == places.sorted()
  for i, hazard in report.hazards {
    expect hazard.lost == jobs.filter(it => it.is_lost_between(ends[i])).map(it => it.bug)
  }

  expect report.fixes.map(fix => (fix.number, fix.title, fix.severity))
    == @bugs()
      .filter(number => @progress(number) is :warned)
      .sorted()
      .map(number => (number, "Bug {number}", @model.bugs[number].severity))
}

// ## Releases, bugs and jobs

// The model doesn't say which order they come in, so long as upgrades go from left to right.
fn checked_releases(model: Model, client: TestClient) -> Map<Text, Text> {
  listed = client.send(Server.releases.list())
  names = listed.map(release => Text(release.details.name))
  expect names.sorted() == model.releases.sorted()
  for i, from in names {
    for j, to in names {
      expect listed[i].upgrades_to.has(listed[j].id) == model.upgrades.has((from, to))
      if model.reaches(from, to, names.size) { expect i < j or model.reaches(to, from, names.size) }
    }
  }

  expect Set.of(client.send(Server.support.list()).map(it => (it.release_id, it.support)))
    == Set.of(listed.map(it => (it.id, model.support(it.details.name))))
  Map.of(listed, release => (Text(release.details.name), release.id))
}

fn Look.check_bug_screen(self, number: Int) {
  events = @client.send(Server.history.of_bug(number)).map(entry => (entry.author, entry.deed))
  bug = @model.bugs.get(number) else {
    expect @client.send(Server.board.bug(number)) fails e and e.kind is :not_found
    expect events.is_empty()
    return
  }

  expect events.reversed() == bug.history.map(((who, deed)) => (Text(who.shown_as), deed))
  shown = @client.send(Server.board.bug(number))
  expect shown.number == number
  @check_bug(shown)
}

fn Look.check_bug(self, bug: Bug) {
  expect bug.details.title == "Bug {bug.number}"
  expect bug.details.severity == @model.bugs[bug.number].severity
  expect bug.jobs.map(job => job.release) == @ids.keys()
  for job in bug.jobs { @check_job(bug.number, job) }
}

fn Look.check_job(self, number: Int, job: Job) {
  plain = @model.bugs[number].jobs[job.release]
  expect job.version.bug == number and job.version.release_id == @ids[job.release]
  expect job.stage == plain.stage
  expect job.is_covered == @model.is_covered(number, job.release)
  expect job.is_shelved == @model.is_shelved(number, job.release)
  expect job.engineer == plain.engineer.map(who => Text(who.shown_as))
  expect job.inherited_from == @model.inherited_from(number, job.release)
  expect job.copies.sorted() == @model.copies(number, job.release).sorted()
  expect job.is_mine == (plain.engineer == @who)
  expect job.moves == Move.all.filter(move => @model.allows(@who, move, number, job.release))
  expect job.warnings.map(warning => @checked_ends(warning)).sorted()
    == @model.at_risk(number, job.release).map(from => (from, job.release))
}

// Any shortest way between its ends will do.
fn Look.checked_ends(self, warning: Warning) -> (Text, Text) {
  stops = warning.stops
  (from, to) = (stops[0], stops[stops.size - 1])
  for i in 1..stops.size { expect @model.upgrades.has((stops[i - 1], stops[i])) }
  expect not @model.reaches(from, to, stops.size - 2)
  (from, to)
}
