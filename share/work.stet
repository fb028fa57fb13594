// The words that the server and the page both use for the team's work.

// The worst comes first.
pub table Severity | label: Str {
  critical         | "Critical"
  high             | "High"
  medium           | "Medium"
  low              | "Low"
}

// How far one bug's fix has got in one release.
pub table Stage | label: Str {
  open          | "Needs fix"
  claimed       | "Claimed"
  fixed         | "Fixed"
  unaffected    | "Unaffected"
}

// Whether a phone on the release has the bug.
pub fn Stage.lacks_fix(self) -> Bool { self is :open | :claimed }

// What someone can do to a job.
pub table Move       | label: Str {
  pick_up            | "Claim"
  mark_done          | "Mark done"
  give_back          | "Unclaim"
  reopen             | "Reopen"
  declare_unaffected | "Declare unaffected"
  declare_affected   | "Declare affected"
}

// How a bug stands over all of the releases. The most urgent comes first.
pub table Progress | label: Str {
  warned           | "Has warnings"
  under_way        | "Under way"
  finished         | "Finished"
}
