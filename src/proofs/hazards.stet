// Lemmas that carry what's known of the jobs over to the hazards that are made from them.
part of hazards

spec fn are_all_hazards_to(db: State, release_id: Text, hazards: [Hazard]) -> Bool {
  every bug: Int {
    every path: UpgradePath {
      if db.has_bug(bug) and path.to == release_id and brings_bug_back(db, bug, path) {
        any hazard in hazards { names_ends(db, hazard.path, path) and hazard.lost.has(bug) }
      }
    }
  }
}

spec fn are_fixes_for(rows: [Row], fixes: [LostFix]) -> Bool {
  every row in rows {
    if has_warned_cell(row) {
      any fix in fixes { fix.number == row.number }
    }
  }
}

proof fn has_each_bug_at_risk(db: State, left: [Cell], id: Text, bugs: [Int]) {
  require are_all_cells_left(db, left) and db.has_release(id)
  require bugs
    == left.filter(cell => cell.is_warned and cell.release_id == id).map(cell => cell.bug)
  claim every bug: Int {
    bugs.has(bug) == (db.has_bug(bug) and screen_rules.is_at_risk(db, bug, id))
  }

  prove every bug: Int {
    if db.has_bug(bug) and screen_rules.is_at_risk(db, bug, id) { bugs.has(bug) }
  } by {
    screen_rules.is_among_those_left(db, left, bug, id)
  }
}

proof fn no_hazard_is_missing(db: State, ids: [Text], hazards: [Hazard]) {
  require is_permutation(ids, db.release_ids())
  require every id in ids { are_all_hazards_to(db, id, hazards) }
  claim are_all_hazards(db, hazards)

  prove every id: Text { db.has_release(id) == db.release_ids().has(id) }
  prove every id: Text {
    if db.has_release(id) { ids.has(id) }
  }

  prove every id: Text {
    if db.has_release(id) { are_all_hazards_to(db, id, hazards) }
  }
}

proof fn no_hazards_means_all_clear(db: State, hazards: [Hazard]) {
  require are_true_hazards(db, hazards) and are_all_hazards(db, hazards)
  claim hazards.is_empty() == is_all_clear(db)

  if hazards.first() is some(hazard) { prove is_lost_on(db, hazard.lost[0], hazard.path) }
}

proof fn each_loss_is_described(db: State, rows: [Row], fixes: [LostFix], hazards: [Hazard]) {
  require are_all_rows(db, rows) and are_fixes_for(rows, fixes) and are_true_hazards(db, hazards)
  claim describe_each_loss(fixes, hazards)

  prove every row in rows {
    has_warned_cell(row) == screen_rules.has_risk(db, row.number)
  } by {
    screen_rules.cell_shows_risk(db, row)
  }
}
