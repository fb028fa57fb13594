// The Jobs list, most urgent first. It has the jobs that are left, and on request the shelved ones.
import fields
import extra/data_table { Query, ServerPage }
import server/backend { User }
import ../share/work { Severity }
import ./access
import ./roles
import ./screen_rules {
  are_all_cells_left, are_all_rows, are_true_cells_lacking_fix, are_true_jobs_lacking_fix, cells_in,
  has_warned_cells_first, has_warnings_first, jobs_at_risk, jobs_left, left_among,
}
import ./search { Filter, has_page, is_short, is_unfiltered }
import ./state { State }
import ./survey { Cell, Job, Row, Survey }

pub data QueuedJob { title: Text, severity: Severity, job: Job }

pub QueuedJob is fields.Fields

// The filters are "severity", "release" and "holder". Shelved jobs are only listed if that last one
// asks for them.
export query page(user: User, db: State, query: Query) -> ServerPage<QueuedJob> {
  claim succeeds == (roles.is_on_team(user.role) and is_short(query))
  claim if succeeds {
    are_true_jobs_lacking_fix(db, result.rows) and has_warnings_first(result.rows)
  }

  claim if succeeds and not asks_for_shelved(query) {
    every it in result.rows { not it.job.is_shelved }
  }

  // Unless the list is narrowed, it has as many jobs as are left, and those at risk fill its first
  // places, however many pages that takes.
  claim if succeeds and is_unfiltered(query) { result.total == jobs_left(db).size }
  claim if succeeds and is_unfiltered(query) and has_page(query, result.total) {
    result.rows.size == min(query.limit(), result.total - query.offset())
      and every i, row in result.rows {
        (row.job.warnings.size > 0) == (query.offset() + i < jobs_at_risk(db).size)
      }
  }

  work = Survey(db, access.viewer(user))
  search.check_is_short(query)
  cells = matching(work, query)
  proof if is_unfiltered(query) { screen_rules.risks_fill_the_front(db, cells) }
  found = search.page_of(cells, query)
  ServerPage { rows: in_full(work, found.rows), total: found.total, query: found.query }
}

spec fn asks_for_shelved(query: Query) -> Bool { query.filter_values("holder").has("shelved") }

fn matching(work: Survey, query: Query) -> List<Cell> {
  spec db = work.finder.db
  claim succeeds and are_true_cells_lacking_fix(db, result) and has_warned_cells_first(result)
  claim if succeeds and is_unfiltered(query) { are_all_cells_left(db, result) }
  claim if succeeds and not asks_for_shelved(query) {
    every cell in result { not cell.is_shelved }
  }

  rows = search.bugs(work.rows(), query)
  (releases, holders) = (Filter(query, "release"), Filter(query, "holder"))
  candidates = if holders.has("shelved") { cells_lacking_fix(rows) } else { cells_left(rows) }
  proof screen_rules.picked_cells_are_true(db, rows, candidates)
  proof if is_unfiltered(query) { screen_rules.none_left_is_missing(db, rows, candidates) }
  cells =
    candidates.filter(cell => releases.passes(cell.release_id) and holders.passes(holder(cell)))
  prove if is_unfiltered(query) { cells == candidates }
  sorted = by_urgency(cells)
  proof screen_rules.sorting_loses_nothing(db, cells, sorted)
  sorted
}

fn holder(cell: Cell) -> Literal {
  if cell.is_shelved { return "shelved" }
  if cell.is_mine { "me" } else if cell.stage is :open { "nobody" } else { "others" }
}

// The jobs that those cells stand for.
pub fn in_full(work: Survey, cells: [Cell]) -> List<QueuedJob> {
  proved require are_true_cells_lacking_fix(work.finder.db, cells)
  claim succeeds and result.size == cells.size and are_true_jobs_lacking_fix(work.finder.db, result)
  claim if succeeds {
    every i, it in result {
      (it.job.warnings.size > 0) == cells[i].is_warned and it.job.is_shelved == cells[i].is_shelved
    }
  }

  cells.map(cell => QueuedJob {
    title: work.details(cell.bug).title,
    severity: cell.severity,
    job: work.job(cell.bug, cell.release_id),
  })
}

pub fn left_by_urgency(rows: [Row]) -> List<Cell> {
  claim has_warned_cells_first(result)
  claim every db: State {
    if are_all_rows(db, rows) { are_all_cells_left(db, result) }
  }

  left = cells_left(rows)
  sorted = by_urgency(left)
  prove every db: State {
    if are_all_rows(db, rows) { are_all_cells_left(db, sorted) }
  } by {
    screen_rules.none_left_is_missing(db, rows, left)
    screen_rules.sorting_loses_nothing(db, left, sorted)
  }

  sorted
}

fn cells_left(rows: [Row]) -> List<Cell> {
  claim result == left_among(cells_in(rows))

  rows.flat_map(row => row.cells.filter(cell => cell.is_left()))
}

fn cells_lacking_fix(rows: [Row]) -> List<Cell> {
  claim result == cells_in(rows).filter(cell => cell.stage is :open | :claimed)

  rows.flat_map(row => row.cells.filter(cell => cell.stage.lacks_fix()))
}

// Warnings come first, then the worst bugs, and then the oldest.
fn by_urgency(cells: [Cell]) -> List<Cell> {
  claim is_permutation(result, cells)
  claim has_warned_cells_first(result)

  cells.sorted_by(cell => (not cell.is_warned, Int(cell.severity), cell.bug))
}
