// What's known of each row and cell, and the lemmas that carry it over to the lists and counts that
// are made from them.
part of screen_rules

pub spec fn is_true_cell(db: State, cell: Cell) -> Bool {
  opaque
  db.has_bug(cell.bug)
    and db.has_release(cell.release_id)
    and cell.stage == stage_of(db, cell.bug, cell.release_id)
    and cell.is_warned == is_at_risk(db, cell.bug, cell.release_id)
    and cell.is_shelved == is_shelved(db, cell.bug, cell.release_id)
}

pub spec fn is_whole_row(db: State, row: Row) -> Bool {
  opaque
  db.has_bug(row.number)
    and is_permutation(row.cells.map(cell => cell.release_id), db.release_ids())
    and every cell in row.cells { cell.bug == row.number and is_true_cell(db, cell) }
}

pub spec fn are_all_rows(db: State, rows: [Row]) -> Bool {
  rows.map(row => row.number) == db.bug_numbers() and every row in rows { is_whole_row(db, row) }
}

pub spec fn are_true_cells_lacking_fix(db: State, cells: [Cell]) -> Bool {
  every cell in cells { is_true_cell(db, cell) and cell.stage is :open | :claimed }
}

// There's a cell for each job that's left, and so for none that's shelved.
pub spec fn are_all_cells_left(db: State, cells: [Cell]) -> Bool {
  are_true_cells_lacking_fix(db, cells)
    and (every cell in cells { not cell.is_shelved })
    and is_permutation(cells.map(key_of), jobs_left(db))
}

pub spec fn has_warned_cells_first(cells: [Cell]) -> Bool {
  every later in 0..cells.size {
    every earlier in 0..later {
      if cells[later].is_warned { cells[earlier].is_warned }
    }
  }
}

pub spec fn has_warned_cell(row: Row) -> Bool {
  any cell in row.cells { cell.is_warned }
}

pub spec fn has_warned_rows_first(rows: [Row]) -> Bool {
  every later in 0..rows.size {
    every earlier in 0..later {
      if has_warned_cell(rows[later]) { has_warned_cell(rows[earlier]) }
    }
  }
}

pub spec fn key_of(cell: Cell) -> (Int, Text) { (cell.bug, cell.release_id) }
pub spec fn cells_in(rows: [Row]) -> [Cell] { rows.flat_map(row => row.cells) }

pub spec fn left_among(cells: [Cell]) -> [Cell] {
  cells.filter(it => it.stage is :open | :claimed and not it.is_shelved)
}

pub proof fn cells_are_true(db: State, rows: [Row]) {
  require every row in rows { is_whole_row(db, row) }
  claim every cell in cells_in(rows) { is_true_cell(db, cell) }
}

pub proof fn no_cell_is_missing(db: State, rows: [Row]) {
  require every row in rows { is_whole_row(db, row) }
  claim is_permutation(
    cells_in(rows).map(key_of),
    rows.map(row => row.number).flat_map(bug => db.release_ids().map(id => (bug, id))),
  )

  if rows.last() is some(last) {
    no_cell_is_missing(db, rows[..rows.size - 1])
    row_has_each_key(db, last)
  }
}

proof fn row_has_each_key(db: State, row: Row) {
  require is_whole_row(db, row)
  claim is_permutation(row.cells.map(key_of), db.release_ids().map(id => (row.number, id)))

  spec ids = row.cells.map(cell => cell.release_id)
  permutation_map(ids, db.release_ids(), id => (row.number, id))
  prove row.cells.map(key_of) == ids.map(id => (row.number, id))
}

pub proof fn picked_cells_are_true(db: State, rows: [Row], picked: [Cell]) {
  require every row in rows { is_whole_row(db, row) }
  require every it in picked { cells_in(rows).has(it) and it.stage is :open | :claimed }
  claim are_true_cells_lacking_fix(db, picked)

  cells_are_true(db, rows)
}

pub proof fn none_left_is_missing(db: State, rows: [Row], left: [Cell]) {
  require left == left_among(cells_in(rows)) and are_all_rows(db, rows)
  claim are_all_cells_left(db, left)

  cells_are_true(db, rows)
  picked_cells_are_true(db, rows, left)
  no_cell_is_missing(db, rows)
  filters_agree(
    cells_in(rows),
    all_jobs(db),
    cell => cell.stage is :open | :claimed and not cell.is_shelved,
    key => is_left(db, key.0, key.1),
  )
}

pub proof fn left_has_each_warning(db: State, left: [Cell]) {
  require are_all_cells_left(db, left)
  claim left.count(it => it.is_warned) == jobs_at_risk(db).size

  filters_agree(left, jobs_left(db), cell => cell.is_warned, key => is_at_risk(db, key.0, key.1))
  risks_are_left(db, all_jobs(db))
}

proof fn risks_are_left(db: State, keys: [(Int, Text)]) {
  claim keys.filter(key => is_left(db, key.0, key.1)).filter(key => is_at_risk(db, key.0, key.1))
    == keys.filter(key => is_at_risk(db, key.0, key.1))
}

// Picking among the cells that were built is the same as picking among the saved ones.
pub proof fn filters_agree(
  cells: [Cell],
  keys: [(Int, Text)],
  by_cell: fn(Cell) -> Bool,
  by_key: fn((Int, Text)) -> Bool,
) {
  require is_permutation(cells.map(key_of), keys)
  require every cell in cells { by_cell(cell) == by_key(key_of(cell)) }
  claim is_permutation(cells.filter(by_cell).map(key_of), keys.filter(by_key))
  claim cells.count(by_cell) == keys.filter(by_key).size

  prove cells.filter(by_cell).map(key_of) == cells.map(key_of).filter(by_key)

  permutation_filter(cells.map(key_of), keys, by_key)
}

// If the items that pass a test come first, their count says where they end.
pub proof fn fill_the_front<T: Exact>(items: [T], passes: fn(T) -> Bool) {
  require every later in 0..items.size {
    every earlier in 0..later {
      if passes(items[later]) { passes(items[earlier]) }
    }
  }

  claim every i, item in items { passes(item) == (i < items.count(passes)) }

  if items.size > 0 { fill_the_front(items[..items.size - 1], passes) }
}

pub proof fn risks_fill_the_front(db: State, left: [Cell]) {
  require are_all_cells_left(db, left) and has_warned_cells_first(left)
  claim every i, it in left { it.is_warned == (i < jobs_at_risk(db).size) }

  left_has_each_warning(db, left)
  fill_the_front(left, it => it.is_warned)
}

pub proof fn sorting_loses_nothing(db: State, cells: [Cell], sorted: [Cell]) {
  require is_permutation(sorted, cells)
  claim if are_true_cells_lacking_fix(db, cells) { are_true_cells_lacking_fix(db, sorted) }
  claim if are_all_cells_left(db, cells) { are_all_cells_left(db, sorted) }

  permutation_map(sorted, cells, key_of)
}

pub proof fn rows_have_each_warning(db: State, rows: [Row]) {
  require are_all_rows(db, rows)
  claim cells_in(rows).count(cell => cell.is_warned) == jobs_at_risk(db).size

  cells_are_true(db, rows)
  no_cell_is_missing(db, rows)
  filters_agree(
    cells_in(rows),
    all_jobs(db),
    cell => cell.is_warned,
    key => is_at_risk(db, key.0, key.1),
  )
}

proof fn is_among_all_jobs(db: State, bug: Int, id: Text) {
  claim all_jobs(db).has((bug, id)) == (db.has_bug(bug) and db.has_release(id))

  prove db.has_bug(bug) == db.bug_numbers().has(bug)
  prove db.has_release(id) == db.release_ids().has(id)
}

pub proof fn all_clear_means_no_risk(db: State) {
  claim is_all_clear(db) == (jobs_at_risk(db).size == 0)

  if jobs_at_risk(db).first() is some(key) {
    is_among_all_jobs(db, key.0, key.1)
  } else {
    prove every bug: Int {
      every id: Text {
        not (db.has_bug(bug) and db.has_release(id) and is_at_risk(db, bug, id))
      }
    } by {
      is_among_all_jobs(db, bug, id)
    }
  }
}

pub proof fn warned_rows_fill_the_front(db: State, rows: [Row], sorted: [Row]) {
  require are_all_rows(db, rows) and is_permutation(sorted, rows) and has_warned_rows_first(sorted)
  claim every i, row in sorted { has_warned_cell(row) == (i < bugs_at_risk(db).size) }

  prove every row in rows { has_warned_cell(row) == has_risk(db, row.number) } by {
    cell_shows_risk(db, row)
  }

  prove rows.count(has_warned_cell) == rows.map(row => row.number).count(bug => has_risk(db, bug))

  fill_the_front(sorted, has_warned_cell)
}

pub proof fn warning_shows_risk(db: State, bug: Bug) {
  require is_whole_bug(db, bug)
  claim has_warning(bug) == has_risk(db, bug.number)

  spec ids = bug.jobs.map(job => job.version.release_id)
  prove every i, job in bug.jobs {
    (job.warnings.size > 0) == is_at_risk(db, bug.number, ids[i])
  }
}

pub proof fn cell_shows_risk(db: State, row: Row) {
  require is_whole_row(db, row)
  claim has_warned_cell(row) == has_risk(db, row.number)

  spec ids = row.cells.map(cell => cell.release_id)
  prove every i, cell in row.cells { cell.is_warned == is_at_risk(db, row.number, ids[i]) }
}

pub proof fn is_among_those_left(db: State, left: [Cell], bug: Int, id: Text) {
  require are_all_cells_left(db, left)
  require db.has_bug(bug) and db.has_release(id) and is_left(db, bug, id)
  claim any it in left { key_of(it) == (bug, id) }

  is_among_all_jobs(db, bug, id)
  prove jobs_left(db).has((bug, id))
  prove left.map(key_of).has((bug, id))
}

pub proof fn release_counts_agree(db: State, left: [Cell], id: Text) {
  require are_all_cells_left(db, left)
  claim left.count(it => it.release_id == id) == jobs_left(db).count(key => key.1 == id)
  claim left.count(it => it.release_id == id and it.is_warned)
    == jobs_at_risk(db).count(key => key.1 == id)

  spec keys = left.map(key_of)
  prove left.count(it => it.release_id == id) == keys.count(key => key.1 == id)
  prove left.count(it => it.release_id == id and it.is_warned)
    == keys.count(key => key.1 == id and is_at_risk(db, key.0, key.1))
  risks_are_left(db, all_jobs(db))
  prove jobs_left(db).filter(key => is_at_risk(db, key.0, key.1)).count(key => key.1 == id)
    == jobs_left(db).count(key => key.1 == id and is_at_risk(db, key.0, key.1))
}

pub proof fn shelved_counts_agree(db: State, rows: [Row], shelved: [Cell], id: Text) {
  require are_all_rows(db, rows) and shelved == cells_in(rows).filter(cell => cell.is_shelved)
  claim shelved.count(it => it.release_id == id) == jobs_shelved(db).count(key => key.1 == id)

  cells_are_true(db, rows)
  no_cell_is_missing(db, rows)
  filters_agree(
    cells_in(rows),
    all_jobs(db),
    cell => cell.is_shelved,
    key => is_shelved(db, key.0, key.1),
  )
  filters_agree(shelved, jobs_shelved(db), cell => cell.release_id == id, key => key.1 == id)
}

// Picking among a bug's jobs is the same as picking among the releases.
pub proof fn picks_agree(db: State, jobs: [Job], by_job: fn(Job) -> Bool, by_id: fn(Text) -> Bool) {
  require is_permutation(jobs.map(job => job.version.release_id), db.release_ids())
  require every job in jobs { by_job(job) == by_id(job.version.release_id) }
  claim is_permutation(
    jobs.filter(by_job).map(job => job.version.release_id),
    db.release_ids().filter(by_id),
  )
}
