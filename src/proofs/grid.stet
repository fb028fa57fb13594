// Lemmas that carry what's known of the cells over to the grid's figures and columns.
part of grid

spec fn are_totals_of(cells: [Cell], totals: Totals) -> Bool {
  totals.fixed == cells.count(cell => cell.stage is :fixed)
    and totals.affected == totals.fixed + cells.count(cell => cell.is_left())
    and totals.unclaimed == cells.count(cell => cell.stage is :open and not cell.is_shelved)
    and totals.shelved == cells.count(cell => cell.is_shelved)
}

proof fn totals_are_true(db: State, rows: [Row], totals: Totals) {
  require screen_rules.are_all_rows(db, rows) and are_totals_of(cells_in(rows), totals)
  claim are_true_totals(db, totals)

  spec cells = cells_in(rows)
  screen_rules.cells_are_true(db, rows)
  screen_rules.no_cell_is_missing(db, rows)
  screen_rules.filters_agree(
    cells,
    all_jobs(db),
    cell => cell.stage is :fixed,
    key => stage_of(db, key.0, key.1) is :fixed,
  )
  screen_rules.filters_agree(
    cells,
    all_jobs(db),
    cell => cell.is_left(),
    key => screen_rules.is_left(db, key.0, key.1),
  )
  screen_rules.filters_agree(
    cells,
    all_jobs(db),
    cell => cell.stage is :open and not cell.is_shelved,
    key => stage_of(db, key.0, key.1) is :open and not is_shelved(db, key.0, key.1),
  )
  screen_rules.filters_agree(
    cells,
    all_jobs(db),
    cell => cell.is_shelved,
    key => is_shelved(db, key.0, key.1),
  )
}

// In an Ended release, the jobs that are left are just those that are claimed or warned.
proof fn dormant_has_none_left(db: State, left: [Cell], id: Text) {
  require screen_rules.are_all_cells_left(db, left) and db.has_release(id)
  claim is_dormant(db, id)
    == (support_of(db, id) is :ended and not left.any(cell => cell.release_id == id))

  prove every bug in db.bug_numbers() {
    if screen_rules.is_left(db, bug, id) { left.any(cell => cell.release_id == id) }
  } by {
    if screen_rules.is_left(db, bug, id) { screen_rules.is_among_those_left(db, left, bug, id) }
  }
}
