// What the first screen shows: the grid of bugs by releases, and the figures above it.
part proofs/grid

import extra/data_table { Query, ServerPage }
import server/backend { User }
import ../share/work { Progress }
import ./access
import ./queue { QueuedJob }
import ./roles
import ./screen_rules {
  all_jobs, are_all_cells_left, are_all_rows, are_true_jobs_lacking_fix, bugs_at_risk, cells_in,
  has_warned_bugs_first, has_warned_cell, has_warned_rows_first, has_warning, is_all_clear,
  is_at_risk, is_called, is_shelved, is_whole_bug, is_whole_row, jobs_at_risk, jobs_left,
  jobs_shelved, stage_of, support_of,
}
import ./search { Filter, has_page, is_short, is_unfiltered }
import ./state { State }
import ./survey { Bug, Cell, Row, Survey }

// Each is a count of jobs, and only the last has those that are shelved.
pub data Totals { warned: Int, unclaimed: Int, mine: Int, fixed: Int, affected: Int, shelved: Int }

// The grid hides a dormant column unless it's asked for. That's an Ended release's, if no bug's job
// there is claimed or warned.
pub data Column { key id: Text, name: Text, is_dormant: Bool }

// The search and the filters narrow only `bugs`, so they can't hide that there are warnings.
pub data Overview {
  totals: Totals,
  first_jobs: List<QueuedJob>,
  columns: List<Column>,
  bugs: ServerPage<Bug>,
}

const max_first_jobs = 3

// The filters are "severity" and "progress".
export query overview(user: User, db: State, query: Query) -> Overview {
  claim succeeds == (roles.is_on_team(user.role) and is_short(query))

  // The page says "No upgrade would bring a repaired bug back" when this count is 0.
  claim if succeeds { result.totals.warned == jobs_at_risk(db).size }
  claim if succeeds { (result.totals.warned == 0) == is_all_clear(db) }
  claim if succeeds { are_true_totals(db, result.totals) }
  claim if succeeds { are_first_jobs(db, result.first_jobs) }
  claim if succeeds { are_all_columns(db, result.columns) }
  claim if succeeds { is_grid_page(db, query, result.bugs) }

  work = Survey(db, access.viewer(user))
  search.check_is_short(query)
  rows = work.rows()
  left = queue.left_by_urgency(rows)
  Overview {
    totals: totals(work, rows),
    first_jobs: first_jobs(work, left),
    columns: columns(work, left),
    bugs: page_of_bugs(work, rows, query),
  }
}

// ## The figures

fn totals(work: Survey, rows: [Row]) -> Totals {
  spec db = work.finder.db
  proved require are_all_rows(db, rows)
  claim result.warned == jobs_at_risk(db).size and (result.warned == 0) == is_all_clear(db)
  claim are_true_totals(db, result)

  proof counts_are_true(db, rows)
  fixed = count_cells(rows, cell => cell.stage is :fixed)
  Totals {
    warned: count_cells(rows, cell => cell.is_warned),
    unclaimed: count_cells(rows, cell => cell.stage is :open and not cell.is_shelved),
    mine: count_cells(rows, cell => cell.stage is :claimed and cell.is_mine),
    fixed,
    affected: fixed + count_cells(rows, cell => cell.is_left()),
    shelved: count_cells(rows, cell => cell.is_shelved),
  }
}

fn count_cells(rows: [Row], counts: fn(Cell) -> Bool) -> Int {
  claim result == cells_in(rows).count(counts)

  rows.sum(row => row.cells.count(counts))
}

// ## The cards

fn first_jobs(work: Survey, left: [Cell]) -> List<QueuedJob> {
  spec db = work.finder.db
  proved require are_all_cells_left(db, left)
  claim succeeds and are_first_jobs(db, result)

  proof screen_rules.left_has_each_warning(db, left)
  queue.in_full(work, first_cells(left))
}

// Each warned bug gets a card before any gets a second, and they stay in the order that they came
// in. That has each bug's cells together.
fn first_cells(take cells: List<Cell>) -> List<Cell> {
  claim result.size == min(3, (old cells).count(cell => cell.is_warned))
  claim every cell in result { (old cells).has(cell) and cell.is_warned }

  cells.retain(cell => cell.is_warned)
  var places = List.filled_by(cells.size, i => i)
  places.sort_by(i => i > 0 and cells[i - 1].bug == cells[i].bug)
  places.truncate(max_first_jobs)
  places.sorted().map(i => cells[i])
}

// ## The columns and rows

fn columns(work: Survey, left: [Cell]) -> List<Column> {
  spec db = work.finder.db
  proved require are_all_cells_left(db, left)
  claim are_all_columns(db, result)

  proof dormant_has_none_left(db, left)
  work.releases.map((id, release) => Column {
    id,
    name: release.details.name,
    is_dormant: release.support is :ended and not left.any(cell => cell.release_id == id),
  })
}

fn page_of_bugs(work: Survey, take rows: List<Row>, query: Query) -> ServerPage<Bug> {
  spec db = work.finder.db
  proved require are_all_rows(db, rows)
  claim succeeds and is_grid_page(db, query, result)

  found = matching(rows, query)
  proof if is_unfiltered(query) { screen_rules.warned_rows_fill_the_front(db, old rows, found) }
  page = search.page_of(found, query)
  ServerPage { rows: in_full(work, page.rows), total: page.total, query: page.query }
}

fn matching(take rows: List<Row>, query: Query) -> List<Row> {
  claim has_warned_rows_first(result) and every row in result { (old rows).has(row) }
  claim if is_unfiltered(query) { is_permutation(result, old rows) }

  var found = search.bugs(rows, query)
  wanted = Filter(query, "progress")
  found.retain(row => wanted.passes(progress(row).name))
  found.sort_by(row => (Int(progress(row)), Int(row.severity), row.number))
  found
}

fn progress(row: Row) -> Progress {
  if row.cells.any(cell => cell.is_warned) { return :warned }
  if row.cells.any(cell => cell.is_left()) { :under_way } else { :finished }
}

// The bugs that those rows stand for.
fn in_full(work: Survey, rows: [Row]) -> List<Bug> {
  spec db = work.finder.db
  proved require every row in rows { is_whole_row(db, row) }
  claim succeeds and result.size == rows.size
  claim if succeeds {
    every i, bug in result {
      is_whole_bug(db, bug) and has_warning(bug) == has_warned_cell(rows[i])
    }
  }

  bugs = rows.map(row => work.bug(row.number))
  prove every i, bug in bugs { has_warning(bug) == has_warned_cell(rows[i]) } by {
    screen_rules.warning_shows_risk(db, bug)
    screen_rules.cell_shows_risk(db, rows[i])
  }

  bugs
}

// ## What the claims mean

// Only a saved fix counts as done, and a shelved job is only counted as shelved.
spec fn are_true_totals(db: State, totals: Totals) -> Bool {
  totals.fixed == all_jobs(db).count(key => stage_of(db, key.0, key.1) is :fixed)
    and totals.affected == totals.fixed + jobs_left(db).size
    and totals.unclaimed == all_jobs(db)
      .count(key => stage_of(db, key.0, key.1) is :open and not is_shelved(db, key.0, key.1))
    and totals.shelved == jobs_shelved(db).size
}

// The cards are three jobs that are at risk, or as many as there are.
spec fn are_first_jobs(db: State, jobs: [QueuedJob]) -> Bool {
  jobs.size == min(3, jobs_at_risk(db).size)
    and are_true_jobs_lacking_fix(db, jobs)
    and every it in jobs { it.job.warnings.size > 0 }
}

spec fn are_all_columns(db: State, columns: [Column]) -> Bool {
  is_permutation(columns.map(it => it.id), db.release_ids()) and every column in columns {
    is_called(db, column.id, column.name) and column.is_dormant == is_dormant(db, column.id)
  }
}

spec fn is_dormant(db: State, id: Text) -> Bool {
  support_of(db, id) is :ended and every bug in db.bug_numbers() {
    stage_of(db, bug, id) is not :claimed and not is_at_risk(db, bug, id)
  }
}

// Unless the grid is narrowed, it has a row for each bug, and those at risk fill its first places.
spec fn is_grid_page(db: State, query: Query, page: ServerPage<Bug>) -> Bool {
  (every bug in page.rows { is_whole_bug(db, bug) })
    and has_warned_bugs_first(page.rows)
    and (if is_unfiltered(query) { page.total == db.bug_numbers().size })
    and if is_unfiltered(query) and has_page(query, page.total) {
      page.rows.size == min(query.limit(), page.total - query.offset())
        and every i, bug in page.rows {
          has_warning(bug) == (query.offset() + i < bugs_at_risk(db).size)
        }
    }
}
