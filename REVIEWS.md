# Reviews

## 2027-01-08, at 63126d9

I tried the built server by its calls and in Chromium, and the page in scenes:
- **Callers:** a visitor, someone waiting, a repeated call, two presses of Claim all at once, a press as its sender is taken off the team, and two leads demoting each other.
- **Restarts:** a kill during a run of Claim all, and data that an earlier version saved.
- **The page:** each screen's links, double clicks, going back from one bug to another with a dialog open, and dialogs whose job, release, copies or support change under them.
- **Input:** odd names, searches and page numbers, text at its limits, 6,000 long notes on a bug, freeing 86,000 claims, and 20,000 bugs in 40 and in 60 releases.

I saw no wrong warning, no lost work and no way in for an outsider. There are two bugs.

### Bugs

**1. The nav's Grid link doesn't work, on any screen.**
- **Input:** sign in, open Jobs, and click Grid in the nav. It's the same from Releases, People, an account or a bug's screen, and in a phone's bottom bar. In a scene: `signed_in("lead").open_tab("/jobs").click("Grid")`.
- **Right answer:** the grid opens. It's the screen that SPEC.md asks for, and this is the nav's link to it.
- **What it did:** the screen and the address stay as they were, with no message. Chromium's console has an uncaught error, and a scene panics with it: "this link has data that doesn't fit in its address, such as an empty part of its path". The link is drawn with no `href`. Clicking the app's name still opens the grid.

**2. Two releases can have names that differ only by an invisible character.** This one is minor, since only a lead can do it, most likely by pasting a name.
- **Input:** add the release `OS 15`, and then another called `OS 15` followed by U+FFFC, the mark that stands for an embedded object in copied text. U+2800, a blank Braille cell, does the same, and is also accepted as a whole name.
- **Right answer:** "There's already a release called OS 15.", as it says for U+200B, or "Enter a name that can be seen." NOTES.md says that two releases can't have names that differ only by invisible characters, and a warning tells releases apart only by name.
- **What it did:** it added each. The map on Releases then has three boxes that read "OS 15", and one with no name.

### For the owner to decide

README.md or NOTES.md allows for each of these, but each could hurt someone.

- **A bad fix can stay marked as fixed in an old branch.** With the version at 9ecbc6c, fix #1 in A and branch B from A. Upgrade the app, and reopen A. B stays Fixed, and neither Reopen nor B's job says that it came from A. Only the history does.
- **Removing a release can shelve a job elsewhere.** With X → Y → Z, #1 fixed in X, and Z Ended, remove Y. The question says that 1 job would lose its warning. It doesn't say that this job, in Z, will also be shelved, and so leave Jobs.
- **Lowering a bug's severity shelves its jobs without a question.** With A at Critical only, edit a critical bug to High. A's job is shelved at once, and the history only says "edited this bug". A change of support that did the same would take a question and a reason. The bug's banner does name A afterwards.
- **Releases stops opening once enough fixes are at risk.** Take 20,000 bugs and a chain of releases, of which the first half have every fix and the rest have none. With 40 releases the report takes 13 s. With 60 it goes over a request's memory limit, and the whole screen is "Something went wrong." That screen has the only controls for upgrades, support and removals, so the lead can't use them to recover. The grid and Jobs are still sent in under 2 s.
