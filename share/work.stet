// The words that the server and the page both use for the team's work.

// The worst comes first.
pub table Severity | label: Str {
  critical         | "Critical"
  high             | "High"
  medium           | "Medium"
  low              | "Low"
}

// How far one bug's fix has got in one release.
pub table Stage | label: Str {
  open          | "Needs fix"
  claimed       | "Claimed"
  fixed         | "Fixed"
  unaffected    | "Unaffected"
}

// Whether a phone on the release has the bug. That's so even if the job is shelved.
pub fn Stage.lacks_fix(self) -> Bool { self is :open | :claimed }

// Which bugs a release still gets fixes for.
pub table Support | label: Str {
  full            | "Full"
  critical_only   | "Critical only"
  ended           | "Ended"
}

pub table Support.covers(self, severity: Severity) -> Bool {
  :full          | _         => true
  :critical_only | :critical => true
  _              | _         => false
}

// Being shelved isn't a stage, and is never saved, so it can't fall behind what it depends on.
pub fn Support.shelves(self, severity: Severity, stage: Stage, is_warned: Bool) -> Bool {
  stage is :open and not @covers(severity) and not is_warned
}

// What someone can do to a job.
pub table Move       | label: Str {
  pick_up            | "Claim"
  mark_done          | "Mark done"
  give_back          | "Unclaim"
  reopen             | "Reopen"
  declare_unaffected | "Declare unaffected"
  declare_affected   | "Declare affected"
}

// How a bug stands over all of the releases. The most urgent comes first.
pub table Progress | label: Str {
  warned           | "Has warnings"
  under_way        | "Under way"
  finished         | "Finished"
}
