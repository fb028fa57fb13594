# Reviews

## 2027-01-08, at 63126d9

I tried the built server by its calls and in Chromium, and the page in scenes:
- **Callers:** a visitor, someone waiting, a repeated call, two presses of Claim all at once, a press as its sender is taken off the team, and two leads demoting each other.
- **Restarts:** a kill during a run of Claim all, and data that an earlier version saved.
- **The page:** each screen's links, double clicks, going back from one bug to another with a dialog open, and dialogs whose job, release, copies or support change under them.
- **Input:** odd names, searches and page numbers, text at its limits, 6,000 long notes on a bug, freeing 86,000 claims, and 20,000 bugs in 40 and in 60 releases.

I saw no wrong warning, no lost work and no way in for an outsider. There are two bugs.

### Bugs

**1. The nav's Grid link doesn't work, on any screen.**
- **Input:** sign in, open Jobs, and click Grid in the nav. It's the same from Releases, People, an account or a bug's screen, and in a phone's bottom bar. In a scene: `signed_in("lead").open_tab("/jobs").click("Grid")`.
- **Right answer:** the grid opens. It's the screen that SPEC.md asks for, and this is the nav's link to it.
- **What it did:** the screen and the address stay as they were, with no message. Chromium's console has an uncaught error, and a scene panics with it: "this link has data that doesn't fit in its address, such as an empty part of its path". The link is drawn with no `href`. Clicking the app's name still opens the grid.

**2. Two releases can have names that differ only by an invisible character.** This one is minor, since only a lead can do it, most likely by pasting a name.
- **Input:** add the release `OS 15`, and then another called `OS 15` followed by U+FFFC, the mark that stands for an embedded object in copied text. U+2800, a blank Braille cell, does the same, and is also accepted as a whole name.
- **Right answer:** "There's already a release called OS 15.", as it says for U+200B, or "Enter a name that can be seen." NOTES.md says that two releases can't have names that differ only by invisible characters, and a warning tells releases apart only by name.
- **What it did:** it added each. The map on Releases then has three boxes that read "OS 15", and one with no name.

### For the owner to decide

README.md or NOTES.md allows for each of these, but each could hurt someone.

- **A bad fix can stay marked as fixed in an old branch.** With the version at 9ecbc6c, fix #1 in A and branch B from A. Upgrade the app, and reopen A. B stays Fixed, and neither Reopen nor B's job says that it came from A. Only the history does.
- **Removing a release can shelve a job elsewhere.** With X → Y → Z, #1 fixed in X, and Z Ended, remove Y. The question says that 1 job would lose its warning. It doesn't say that this job, in Z, will also be shelved, and so leave Jobs.
- **Lowering a bug's severity shelves its jobs without a question.** With A at Critical only, edit a critical bug to High. A's job is shelved at once, and the history only says "edited this bug". A change of support that did the same would take a question and a reason. The bug's banner does name A afterwards.
- **Releases stops opening once enough fixes are at risk.** Take 20,000 bugs and a chain of releases, of which the first half have every fix and the rest have none. With 40 releases the report takes 13 s. With 60 it goes over a request's memory limit, and the whole screen is "Something went wrong." That screen has the only controls for upgrades, support and removals, so the lead can't use them to recover. The grid and Jobs are still sent in under 2 s.

## 2027-01-08, a second review, at 1a4ccd0

The code hasn't changed since the review above, so its two bugs stand. I looked elsewhere, using the built server, and Chromium with real keys and clicks:
- **Accounts:** a session that ends under a dialog, Back after signing out, a lead who's demoted with screens open, disabled and withdrawn invitations, and restarts with an ADMIN_EMAIL that's already in use.
- **Saved data:** each file cut short, emptied, altered or missing, a second server on the same folder, and a kill with a form waiting to be sent.
- **The page:** repeated Escape in stacked dialogs, typing on a slow network, a row that moves or changes page under its dialog, two edits of one bug, the upgrades field, and long names at three widths.
- **Text:** markup and control characters, searches in other scripts, right-to-left names, and the HTML that's sent to a visitor and to someone waiting.
- **Size:** chains of 40 to 120 releases that are branched from one another, and 80 releases with 3,160 upgrades.

I couldn't try Docker or out/backup, since this toolchain lacks the tool that `stet deploy docker` needs.

I saw no missing or false warning, no lost work, and nothing shown to an outsider. There are two more bugs, both minor.

### Bugs

**1. A warning's arrow points the wrong way between releases that are named in Arabic or Hebrew.**
- **Input:** add the releases `إصدار 14` and `إصدار 15`, and allow the upgrade from 14 to 15. File a bug, fix it in 14, and open Jobs.
- **Right answer:** under "Fixed → broken", the arrow points from 14 to 15. That's the upgrade that loses the fix, and the only one that's allowed.
- **What it did:** it drew 15 on the left, then "→", then 14, which reads as 15 being fixed and 14 broken. The colors are right, and so is the map. The grid's cards, the report on Releases and a bug's list of releases are reversed in the same way.

**2. A screen reader is told that an upgrade was removed when it wasn't.**
- **Input:** with A → B, a lead opens Releases, and presses Backspace in A's "Upgrades to" field until they're asked "Withdraw the upgrade from A to B?". They press Cancel.
- **Right answer:** nothing says that B was removed, since the upgrade stays.
- **What it did:** the field's hidden `role="status"` text became "Removed: B", and still said so after Cancel. The upgrade and its chip rightly stayed. I read that in the page, and didn't run a screen reader.

### For the owner to decide

- **A disabled lead can get back in by an invitation that they sent earlier.** Lead X invites a second address of their own as a lead. Another lead demotes X and disables them. X then uses the link, which lasts a week, and signs in as a lead. People lists the invitation meanwhile, and it can be withdrawn, but nothing says that X sent it.
- **The grid stops opening with enough releases, even with few bugs.** Take a chain of releases, of which the first half have every fix and the rest have none. With 70 releases and 100 bugs, 100 rows a page goes over a request's memory limit. With 120 releases and just 25 bugs, so does the usual first page. The whole screen is then "Something went wrong." Short of that, the first page is 3.6 MB before compression with 40 releases, and 50 MB with 100, and it's worked out again for each open tab after every change.
- **Typing a release's exact name can allow an upgrade to another.** With "OS 14 beta" listed before "OS 14", type `OS 14` in OS 13's "Upgrades to" and press Enter. The upgrade to OS 14 beta is saved at once, since that's the first match. Its chip shows this, but the warnings follow the wrong upgrade until someone notices.
