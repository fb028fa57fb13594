// Lemmas that carry what's known of the cells over to the grid's figures and columns.
part of grid

// Each figure that's counted among the cells is the same among the saved jobs.
proof fn counts_are_true(db: State, rows: [Row]) {
  spec cells = cells_in(rows)

  require are_all_rows(db, rows)

  claim cells.count(cell => cell.is_warned) == jobs_at_risk(db).size
  claim is_all_clear(db) == (jobs_at_risk(db).size == 0)
  claim cells.count(cell => cell.stage is :fixed)
    == all_jobs(db).count(key => stage_of(db, key.0, key.1) is :fixed)
  claim cells.count(cell => cell.is_left()) == jobs_left(db).size
  claim cells.count(cell => cell.stage is :open and not cell.is_shelved) == all_jobs(db)
    .count(key => stage_of(db, key.0, key.1) is :open and not is_shelved(db, key.0, key.1))
  claim cells.count(cell => cell.is_shelved) == jobs_shelved(db).size

  screen_rules.rows_have_each_warning(db, rows)
  screen_rules.all_clear_means_no_risk(db)
  screen_rules.cells_are_true(db, rows)
  screen_rules.no_cell_is_missing(db, rows)
  screen_rules.filters_agree(
    cells,
    all_jobs(db),
    cell => cell.stage is :fixed,
    key => stage_of(db, key.0, key.1) is :fixed,
  )
  screen_rules.filters_agree(
    cells,
    all_jobs(db),
    cell => cell.is_left(),
    key => screen_rules.is_left(db, key.0, key.1),
  )
  screen_rules.filters_agree(
    cells,
    all_jobs(db),
    cell => cell.stage is :open and not cell.is_shelved,
    key => stage_of(db, key.0, key.1) is :open and not is_shelved(db, key.0, key.1),
  )
  screen_rules.filters_agree(
    cells,
    all_jobs(db),
    cell => cell.is_shelved,
    key => is_shelved(db, key.0, key.1),
  )
}

// In an Ended release, the jobs that are left are just those that are claimed or warned.
proof fn dormant_has_none_left(db: State, left: [Cell]) {
  require are_all_cells_left(db, left)
  claim every id in db.release_ids() {
    is_dormant(db, id)
      == (support_of(db, id) is :ended and not left.any(cell => cell.release_id == id))
  }

  prove every id in db.release_ids() {
    every bug in db.bug_numbers() {
      if screen_rules.is_left(db, bug, id) { left.any(cell => cell.release_id == id) }
    }
  } by {
    if screen_rules.is_left(db, bug, id) { screen_rules.is_among_those_left(db, left, bug, id) }
  }
}
