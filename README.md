# No Fix Left Behind

A kernel team's tracker for carrying each fix to several phone releases. It warns wherever an upgrade would take a phone from fixed to broken, and puts those jobs first.

- **Grid** has every bug by every release. A cell opens its job, to claim or to mark done.
- **Jobs** is what's left to do, most urgent first. Its Status filter lists the shelved jobs.
- **Releases** maps the upgrades, and says which fixes each would lose. There a lead sets each release's support to Full, Critical only or Ended. An open job that it doesn't cover is shelved, unless it has a warning.
- **A bug's screen** has the same map for that bug, with its history and the team's notes. Claim all takes its open jobs in one press, apart from any that are shelved.

[NOTES.md](NOTES.md) has the rules, and any question that's still open.

## Starting it

    ADMIN_EMAIL=you@example.com ADMIN_PASSWORD='a long password' stet run --watch

That needs Node 22.15 or later. Open http://127.0.0.1:8081 and sign in with those details, which make you the lead. List the releases and their upgrades, and file a bug. Invite engineers under People, or let them in there once they've made accounts. `stet run` prints the mail that it would send.

**Copies that an earlier version saved can't be followed,** since it didn't mark them, and a ruling that was inherited looks just like one that was made in both releases. They load as the branch's own fixes and rulings, and have to be reopened by hand. A bug's history names each, as in "branched Fold from OS 14, already fixed".

**An invitation that an earlier version saved has no sender.** Demoting or disabling a lead withdraws the unused invitations that they were the last to send, but it can't withdraw those. People shows them as just "invited", and each stays until it's used or withdrawn. So after upgrading, withdraw them or send them again.

**Names, titles, notes and reasons need a character that can be seen.** That's any but a space, the blank Braille cell U+2800, a control character, U+FFF9 to U+FFFC, or one that Unicode calls default ignorable, such as U+200B. Releases' names are compared with U+2800 as a space, and without the rest. The rule knows nothing of fonts, so it accepts any other character that a font draws blank or tiny, and names that differ by look-alike letters, such as a Latin and a Cyrillic O. Text that's already saved stays as it is.

Releases that an earlier version saved start with Full support. Back up the data before upgrading, since an earlier version refuses what this one saves.

To check a change, run `stet prove --thorough`, and then `stet test --thorough --scripts`. After changing a saved type, run `stet accept`.

## What's proved, and what's only tested

The proofs are about what the server saves and sends. **Nothing about the page is proved:** what it draws, its buttons, links and messages, and that it sends back just what it showed. Tests cover parts of that.

A *move* is claiming, finishing, unclaiming or reopening a job, or making or taking back a *ruling*, which is the lead's word that a release is unaffected. A *copy* is a fix or a ruling that a branch inherited. The *question* is what the lead is asked before a removal, a deletion or a change of support.

| About | Proved | Only tested |
|-|-|-|
| Warnings | A job that's sent to a bug's screen, the grid or Jobs has a warning exactly when its release is affected, lacks the fix, and can be reached by upgrades from one that has it. Each warning names a real series of upgrades from a fixed release to that one, and no such fixed release is left out | That the way named is a shortest one, and is named once |
| A bug's screen | It's sent one job for each release, with its saved stage | On every screen: titles, severities, engineers' names, the moves that are offered, the version of a job that a move is checked against, and the map's arrows |
| The grid | It's sent a column for each release, and each row has all of its bug's jobs. The count of warnings is the number of jobs that have one, whatever the search. There are three cards, or one for each such job if there are fewer, and each is a job with a warning | Which jobs get the cards, and that none gets two. The count of your own jobs |
| Warnings first | On any page of Jobs or the grid, the rows with warnings come first. With no search or filter, that also holds across pages, for up to a million rows. Jobs then has the right number of rows for the work that's left and not shelved, and the grid for the bugs | That each job or bug is listed once, and none is missing. What a search or a filter keeps, and its order across pages. The order by severity and age |
| The report on Releases | It lists every fix that upgrading would lose, under the releases between which it's lost, and lists no other. Each release's counts of jobs left, warned and shelved are right | Its order, and that nothing is listed twice |
| "No upgrade would bring a repaired bug back" | The grid's count of warnings is 0, and the report lists no lost fix, exactly when that's true. No allowed upgrade then leads from a fixed release to a broken one | |
| Shelved jobs | A job is sent as shelved exactly when it's open, outside its release's support and without a warning. Nobody can claim one, and Jobs has none unless its filter asks for them. The grid counts them rightly, and its figures for unclaimed and done are right without them. A column is marked to be hidden exactly when its release is Ended and no job there is claimed or warned | That the filter lists them all, in order. What a refused claim says. Which bugs count as finished |
| Changing support | The question's three figures are right. A change succeeds exactly when a lead makes it, to another level, and the support and the figures are still those in the question. It's saved with who, when and why. Nothing else changes, and every warning stays as it was | That a new release or branch starts at Full, and that editing a release keeps its support. What Releases is sent about it |
| Moves | A move succeeds exactly when it's the caller's to make and the job is as they saw it, unless it claims a shelved job or leaves a copy unnamed. It's then saved, and its bug's history says who made it and where. No other work changes, apart from the job's copies | That the history is sent in order |
| Claim all | It succeeds exactly when someone on the team asks and the bug exists. Of that bug's jobs that it's sent, it claims just those that a single Claim would get, each with one event. Its answer names just those releases as claimed. It names as not theirs just the releases that still have the bug and whose job they don't have. No other job changes, and no warning does | The order of the names, and that none comes twice. That a crash saves all of the claims or none |
| Copies | A new branch has a copy of each of its parent's fixes and rulings, and of nothing else. A copy of a copy counts as a copy of the original too. Reopening a fix or taking back a ruling is refused unless the call names every copy. It then opens just that job and its copies, each with one event. A job that has moved is no longer a copy | The names of the copies that a screen is sent, and that editing a release doesn't lose track of them |
| Removing a release | The question's three figures are right. A removal only succeeds if they still are, and no job there has moved since the question. Each claim, fix or ruling that goes gets one event, with who removed which release and the job's stage. Other releases and their saved jobs don't change, though those jobs may lose warnings, and so be shelved | That an up-to-date answer is accepted, and that just its own upgrades go |
| Deleting a bug | It succeeds exactly when a lead does it, and the bug's details and the size of its history are those in the question | That this bug goes, and no other |
| Names and roles | Once someone has a name, only a lead can change or remove it. One function makes every change of role, and it refuses unless the person still has the role that it's told the lead saw | That it's told the role that the lead really saw. That a lead's renaming is accepted |
| Invitations | | That a lead's unused invitations go when they're demoted or disabled, that no others do, and what People says of them |
| Text that can't be seen | | That it's refused as a name, a title, a note or a reason |
| Who has a job | Nobody gets a job except by claiming it while it's free, and only they or a lead can then change it. Only its engineer marks it done, though a new branch may copy its parent's fix. Freeing someone's jobs frees all that they've claimed, and no other | That their jobs are freed when they're disabled or set back to waiting |
| The lead | Only a lead makes or takes back a ruling, or changes releases, their support, upgrades and bugs | That only leads manage accounts |
| The history | Only the team changes jobs or writes notes. An event stays as it was saved until its bug is deleted, though it's shown with its author's present name. A change to a job adds to the history, unless the job goes with its bug, or is open and goes with its release | What an event says, apart from one for a move or a removal |
| Releases, upgrades and bugs | An upgrade is allowed or withdrawn as the lead asks. A new bug is open wherever it wasn't ruled out. No release is given another's exact name | That a lead's new bug or release is accepted. Edits, names that only look alike, and that a bug's number isn't used again |
| Loose ends | No change leaves an upgrade, a job or an event that refers to something that's gone. Data that another build saved is checked for those as the server starts, and that check misses none | |
| Outsiders | The queries for a bug, a job, a history, the grid, the jobs, the releases, their support and the report refuse everyone outside the team. The three questions refuse everyone but a lead. The compiler checks that a bug's details and events are only read for someone on the team, but its check leaves out the releases, and a job's commit or reason | That no route or refusal gives away a bug or an email address. Signing in |

Three rules are checked as the server runs, and not proved. Every change is checked to leave no unused invitation whose saved sender is disabled or isn't a lead. It's also checked to leave no copy of a job that it changed, unless that job's release was removed. Every reopening checks that each copy has the stage and the engineer of its original.

The proofs don't rule out a panic, or running out of time or memory, and they take the store's word for how its tables work. The rules in src/rules.stet are also checked on every change, apart from the one about claiming a shelved job.

src/comparison.tests plays generated steps against the server and a plain model, in which bugs, releases, upgrades and engineers come and go, and support changes. After each step it compares what's sent for the grid, the Jobs list, the releases, each bug and the question about removing each release. It also compares presses of Claim all that such steps have overtaken. Races, lost replies, crashes and stale screens are tested too, and src/layout.tests measures what has to fit on a laptop and a phone. src/invitations.tests has a model of its own, src/links.tests follows each screen's links, src/direction.tests measures which way a warning runs, and src/earlier_data.tests opens a store that the last version saved.

Each screen is worked out afresh, for every open tab after every change. With 2,000 bugs in 12 releases that takes about 0.03 s. With 40 releases, half of which lack every fix, as in test/large_team.py, the grid and the question about a removal each take about 0.2 s, the releases' report 1 s, and the server's memory peaks at about 100 MB. With 20,000 bugs in those, a removal takes about 2 s, and the report 7 to 11 s, which is close to a request's limit. Asking about a change of support, or saving one, takes 0.03 s at that size. Claim all takes about 0.01 s in 40 releases, and 0.2 s in a chain of 150. With 10,000 unused invitations, each change takes about 5 ms longer, and withdrawing them all takes 0.4 s.

## Reading the code

Start with src/state.stet for the data, src/rules.stet for how it may change, src/access.stet for who may do what, src/warnings.stet for the warnings, src/jobs.stet for moves, their copies and Claim all, src/support.stet for changing support, and src/survey.stet for how the screens' rows are made. src/screen_rules.stet and src/move_rules.stet define the words that the claims use, and src/proofs/ has their lemmas. The page starts in site/src/app.stet, and share/ has what both sides use.

The page uses Stet's look, data_table, zoomable, dialog, menus, toasts, tooltips, icons and MultiSelect. These parts might have fitted, and were left:
- **MultiSelect for a new bug's releases,** since checkboxes keep the ones that are being ruled out in view.
- **data_table's grid,** since a cell is a button, and not a value to type or paste.
- **sortable,** since the warnings order the jobs, and the upgrades order the releases.
- **tree_view,** since upgrades merge and loop, which a tree can't show.
- **tabs and panes,** since each screen's parts fit side by side, and **shortcuts,** since the app has no keys of its own.

## Putting it online
Stet's pages are experimental, and `stet doc KNOWN.pages` lists their known bugs.

For a hosting service, run `stet release --verify --target x86_64-linux-gnu` and then `stet deploy docker`, which adds a Dockerfile and out/backup. Ship everything in out/, and give it these settings. `stet doc DEPLOY BACKUPS` has the rest.
- HOST=0.0.0.0 serves other machines, and PORT is 8080 by default. HOSTS lists the names that people call it by, separated by commas, such as notes.example.com or a router's nas.lan or nas.fritz.box. The server refuses any other, apart from an address or a local name such as localhost.
- STET_BEHIND_PROXY=https says that a proxy in front of it handles TLS. With no proxy, as on a local network, set it to `none`. Passwords and cookies then travel unencrypted.
- DATA is the folder that it saves in, which has to be on a disk that lasts. After the first start, set DATA_THERE=1, so that it won't start empty if that disk is missing. Back it up with `out/backup --from FOLDER --to NEW_FOLDER`, and never with cp.
- ADMIN_EMAIL and ADMIN_PASSWORD add a lead. Use an address that's yours, since its mail can reset the password. If no lead can sign in, a new address adds another. Any lead can demote or disable the others.
- SMTP is the mail relay's HOST:PORT, and SMTP_LOGIN is user:password@HOST if it needs a login. MAIL_FROM is the sender's address, and SITE_URL is where a mail's links lead.
