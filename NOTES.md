# Notes

There are no open questions about the spec.

## Rules that always hold

Who may see and do what:
- A **visitor**, or someone **waiting** to be let in, sees none of the team's work and changes none of it.
- An **engineer** sees all of the work. They claim jobs, give them back, mark them done, reopen their own
  fixes and write notes.
- A **lead** does all that too. Only a lead changes releases, their support, upgrades and bugs, declares a
  release unaffected or takes that back, frees or reopens someone else's job, sees email addresses and
  gives out roles. Once someone has joined or been invited, only a lead changes their name.
- A change of role is refused, with a message, if the person's role is no longer the one that the screen
  showed. That includes one made by inviting them again.
- No unused invitation outlasts the lead who last sent it, if its sender was saved. Demoting or disabling
  that lead withdraws it, whatever its role, and restoring them doesn't bring it back. People gives its
  sender's present name. Whoever removed the lead is told each withdrawn invitation's name, address and
  role, in a message that stays until it's dismissed.

The work:
1. A warning appears exactly when a release has a fix, and an affected release that can be reached from it
   by one or more upgrades lacks it, even if that job is claimed. Neither support nor what lies between the
   two makes a difference, and upgrades may form a loop. An unaffected release doesn't count as fixed.
2. A job with a warning comes before every job without one.
3. A job has one engineer at a time. Nobody gets it except by claiming it while it's free, and only they
   can mark it done, though a new branch inherits its parent's fix. Nobody loses a job or a fix, unless
   they or a lead say so.
4. A move that's allowed, on a job that's still as its caller saw it, is saved. A job that has a copy which
   wasn't named to them isn't as they saw it.
5. Once a fix is reopened or a ruling is taken back, no copy taken from it still stands, and no other job
   has changed. A new fix or ruling never spreads to an existing branch.
6. A press of Claim all claims just the jobs that its message names as claimed, all together, each with one
   event. They're those that the screen showed as free, less any that has moved, been shelved or lost its
   release since. It takes no job from anyone, and changes no fix, ruling or warning. The message also
   names each release that still has the bug and whose job isn't theirs, even a shelved one.
7. A job is shelved exactly when it's open, its release's support doesn't cover its bug, and it has no
   warning. Nobody claims a shelved job, and it's never shown or counted as fixed or unaffected.
8. A change of support changes no warning, claim, fix, ruling, upgrade or history. The lead is first told
   how many jobs would be newly shelved, would come back, and would be uncovered but claimed or warned.
   They're asked again if a figure or the support has changed since, even if the support was changed back.
9. A release is removed with its jobs and its upgrades, which ends any warning whose only way led through
   it. The lead is first told its fixes (inherited ones too), its claimed jobs, and the jobs elsewhere that
   would lose their last warning. They're asked again if any of its jobs has moved since, or its details,
   its own upgrades or a figure has changed. For each claim, fix or ruling that goes, the bug's history
   says who removed which release, and what the job's stage was.
10. Before a bug is deleted, the lead is told its present title and how many events its history has.
    They're asked again if that history has grown since. A deleted bug's number isn't used again.
11. A bug's history is only added to, until the bug is deleted. Each change to a job adds to it, unless the
    job is open and goes with its release.
12. An upgrade joins two different releases that exist, a job belongs to a bug and a release that exist,
    and an event to a bug that exists.

The screens:
- Every link that a screen shows opens what it names.
- A warning never reads as going from the broken release to the fixed one. It's written from left to right
  in any script, and each name in it is drawn as it is elsewhere in the app.

## Other rules that you'd notice

Bugs and releases:
- A bug has to affect at least one release when it's filed.
- Every bug affects a new release, unless it's branched. A branch's copies are taken when it's listed, and
  it gets none of its parent's claims.
- Every release starts with Full support, even a branch of one that has less. A lead changes it in any
  direction, with a reason, but not to what it already is. Releases shows just the last change.
- In "Upgrades to", Enter chooses the first release that's listed, and one that's already chosen isn't
  listed. A release whose whole name is typed comes first, compared as releases' names are below.

Jobs:
- Reopening a fix takes a reason, and so does declaring a release unaffected after the bug is filed. A
  fixed release has to be reopened before it can be declared unaffected.
- A copy stays one until that job next changes, and is followed through other branches, even removed ones.
  Its details name its parent, or if that has been removed, the name that it had when it was branched from.
- Reopen and Declare affected name the copies first, and each copy gets its own event, with the same reason.
  Declare affected takes no reason, and asks nothing if there are no copies.
- A bug's screen has Claim all while two or more of its jobs can be claimed, and says how many. A press asks
  nothing. Its message gives the releases' present names, in the order of the bug's list, or says that none
  was claimed. It shows for 5 seconds, or 20 if it names any job that isn't theirs.
- Shelving follows at once from any change, and adds nothing to a history. A lead may declare a shelved job
  unaffected. The details of an uncovered job that has a warning say that it's only wanted for the warning.
- When someone is disabled or set back to waiting, their claimed jobs become free, and their fixes stay.

Lists and maps:
- After warnings, jobs go by severity, and then oldest bug first. The grid's rows go the same way, with
  finished bugs last. A bug is finished once it has no job left, even if some are shelved.
- Each warned bug, most urgent first, gets one of the grid's three cards before any gets a second. The cards
  are in the order of the Jobs list. On a phone they're in one row, which scrolls sideways.
- The grid's figures and each release's count leave shelved jobs out, and give their number if there are
  any. A release that has any is never "Up to date", and a bug's banner names each release where it's shelved.
- The grid hides an Ended release's column, unless any bug's job there is claimed or warned, whatever the
  search or the page. It says how many are hidden, and a switch shows them until you leave the screen.
- A job gets one warning for each fixed release that reaches it, which shows a shortest way there. The map
  colors just those ways. A bug's map scrolls sideways rather than shrink too far to be read.
- A search for "#3" finds bug 3, and any whose title or reference has "#3", but never takes it for the
  start of "#30".

What people type:
- A release's or a person's name, a title, a note and a reason each need a character that can be seen.
  That's any but a space, the blank Braille cell U+2800, a control character, U+FFF9 to U+FFFC, or one that
  Unicode calls default ignorable, such as U+200B. Two releases can't have names that differ only in case,
  in the number or kind of spaces (U+2800 is one), or by the rest of those characters. A release's name or a
  bug's title is only checked when it's new or changed.
- Two people may share a name, and the history and "Fixed by" show present names.
- While a job's dialog is open, the job stays in its list, even if it no longer belongs there. If it changes
  meanwhile, the next press is stopped, once.
- Once anything has been entered in a dialog, Escape or a click outside it asks before discarding that.
  Cancel doesn't ask.
