# Notes

## Open questions
- In "Upgrades to", a release that's already chosen isn't on offer, and nor is the field's own. So if OS 14
  is chosen, typing `OS 14` and Enter still allows the upgrade to OS 14 beta, which is the only match listed.
  Should Enter do nothing there?

## Rules that always hold
Who may see and do what:
- A **visitor**, or someone **waiting** to be let in, sees nothing of the team's work and changes
  none of it.
- An **engineer** sees all of the work. They claim jobs, give them back, mark them done, reopen
  their own fixes and write notes.
- A **lead** does all that too. Only a lead changes releases, their support, upgrades and bugs, frees
  or reopens someone else's job, sees email addresses and gives out roles.
- People get their name when they join or are invited. After that, only a lead changes anyone's name,
  under People, and that includes a lead's own.
- A change of role is refused, with a message, if the person's role is no longer the one that the
  screen showed. That includes one made by inviting them again.
- An invitation that names its sender can't be accepted once that lead has been demoted or disabled.

The work:
1. A warning appears exactly when a release has a fix, and an affected release that can be reached
   from it by one or more upgrades lacks it. What lies between the two makes no difference. Going
   from an unaffected release to a broken one doesn't warn. Support makes no difference either.
2. A job with a warning comes before every job without one.
3. A job has one engineer at a time. Nobody gets a job except by claiming it while it's free.
4. Only the engineer who has a job can mark it done. A new branch may inherit its parent's fix.
5. Nobody loses a job or a fix, unless they or a lead say so.
6. Only a lead can declare a release unaffected, or take that back.
7. An upgrade joins two different releases that exist, a job belongs to a bug and a release that
   exist, and an event to a bug that exists.
8. A bug's history is only added to, until the bug is deleted. Each change to a job adds to it,
   unless the job is open and goes with its release.
9. A move that's allowed, on a job that's still as its caller saw it, is saved. A job that has
   a copy which wasn't named to them isn't as they saw it.
10. Once a fix is reopened or a ruling is taken back, no copy taken from it still stands, and no other
    job has changed. A new fix or ruling never spreads to an existing branch.
11. No claim, fix or ruling goes with its release unless the lead was asked after it was made, and its
    bug's history says so: who removed which release, and what the job's stage was.
12. A job is shelved exactly when it's open, its release's support doesn't cover its bug, and it has no
    warning. Full covers every bug, Critical only covers critical bugs, and Ended covers none. Nobody
    claims a job while it's shelved.
13. A change of support changes no warning, claim, fix, ruling, upgrade or history. It's only saved if
    the support and the three figures are still those that the lead was asked about.
14. A shelved job is never shown or counted as fixed or unaffected.
15. A bug isn't deleted if its history has grown since the lead was asked. They're asked again.
16. A press of Claim all claims just the jobs that its message names as claimed, all together, each with
    one event. It takes no job from anyone, and changes no fix, ruling or warning.

The screens:
- Every link that a screen shows opens what it names.
- A warning never reads as going from the broken release to the fixed one. It's written from left to right
  in any script, and each name in it is drawn as it is elsewhere in the app.

## Other rules that you'd notice
- Every bug affects a new release, unless it's branched. A branch starts with the fixes and rulings
  that its parent has when it's listed, but not its claims.
- Every release starts with Full support, even a branch of one that has less. A lead changes it in any
  direction, with a reason, but not to what it already is. Releases shows just the last change.
- The question before a change of support counts the jobs that would be shelved and aren't now, those
  that are now and would come back, and all that would be uncovered but are claimed or warned. The lead
  is asked again even if the support has been changed and then changed back.
- Shelving follows at once from any change, and adds nothing to a history. A lead may declare a shelved
  job unaffected. A claimed job stays with its engineer, and a warned one can be claimed, even where
  they aren't covered. A warned job's details then say that it's only wanted for the warning.
- Jobs leaves shelved jobs out, unless Shelved is ticked in its Status filter. The grid's figures and each
  release's count leave them out too, and give their number if there are any. A release that has any is
  never "Up to date".
- A bug whose only unfixed jobs are shelved is finished. A bug's banner names each release where it's shelved.
- The grid hides an Ended release's column, unless any bug's job there is claimed or warned, whatever the
  search or the page. It says how many are hidden, and a switch shows them until you leave the screen.
- Upgrades may form a loop, and warnings follow them both ways.
- A fix or a ruling that a branch inherits is a copy until that job next changes. Copies are followed
  through other branches, even removed ones, whatever the reason for reopening. Reopening a copy
  leaves its parent and its siblings alone. Each copy gets its own event, with the same reason.
- Reopen and Declare affected name the copies first, and are refused if there's one that they didn't
  name. Declare affected asks nothing if there are none, and takes no reason.
- A copy's details name its parent. A parent that has been removed goes by the name that it had when it
  was branched from.
- A bug's screen has Claim all while two or more of its jobs can be claimed, and says how many. A shelved
  job is neither counted nor taken. A press asks nothing, and takes those that the screen showed, warned
  or not. It leaves out any that has moved or been shelved since, or whose release has gone, and still
  claims the rest. Each is an ordinary claim.
- Claim all's message names the releases that were claimed, or says that none was. It then names each
  that still has the bug and whose job isn't theirs, even a shelved one. Both go by the releases' present
  names, in the order of the bug's list. It shows for 5 seconds, or 20 if it names any that isn't theirs.
- A claimed job still lacks its fix, so its warning stays until it's done.
- After warnings, jobs go by severity, and then oldest bug first. The grid's rows go the same way,
  with finished bugs last.
- Each warned bug, most urgent first, gets one of the grid's three cards before any gets a second. The
  cards are in the order of the Jobs list. On a phone they're in one row, which scrolls sideways.
- A job gets one warning for each fixed release that reaches it, which shows a shortest way there.
  The map colors just those ways. A bug's map scrolls sideways rather than shrink too far to be read.
- While a job's dialog is open, the job stays in its list, even if it no longer belongs there. If it
  changes meanwhile, the next press is stopped, once.
- Once anything has been entered in a dialog, Escape or a click outside it asks before discarding that.
  Cancel doesn't ask.
- A search for "#3" finds bug 3, and any whose title or reference has "#3", but never takes it for the
  start of "#30".
- A search, or a set of filters, of over 8,000 bytes is refused.
- A bug can have any number of notes, and its screen loads them all.
- A bug has to affect at least one release when it's filed.
- Reopening a fix takes a reason, and so does declaring a release unaffected after the bug is filed.
  A fixed release has to be reopened before it can be declared unaffected.
- When someone is disabled or set back to waiting, their claimed jobs become free, and their fixes stay.
- When a release is removed, its jobs and upgrades go with it. If A upgraded to C
  only by way of B, removing B ends the warnings from A to C, until the lead allows that upgrade directly.
- The question before a removal counts the release's fixes (inherited ones too), its claimed jobs, and
  the jobs elsewhere that have a warning and would be left with none. If any of its jobs has moved
  since, or its details, its own upgrades or a figure has changed, the lead is asked again.
- In "Upgrades to", a release on offer whose whole name is typed, apart from case, extra spaces and
  characters that can't be seen, is listed first, and Enter chooses it. The other matches keep their order.
- Two releases can't have names that differ only in case, by extra spaces, in the kind of space, or by
  characters that can't be seen.
- A release's or a person's name, a title, a note and a reason each need something that can be seen, by the
  rule in README.md. An edit that leaves a release's name or a bug's title alone doesn't check it again.
- When a lead is demoted or disabled, every unused invitation that they were the last to send is withdrawn,
  whatever its role, and restoring them brings none back. Whoever made the change is told each one's name,
  address and role, in a message that stays until it's dismissed.
- People gives the present name of whoever last sent each unused invitation, if that was saved.
- Two people may share a name, and the history and "Fixed by" show present names.
- The question before a deletion gives the bug's present title, and how many events its history has.
- A deleted bug's number isn't used again.
