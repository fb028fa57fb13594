# No Fix Left Behind

A kernel team's tracker for carrying each fix to several phone releases. It warns wherever an upgrade would take a phone from fixed to broken, and puts those jobs first.

- **Grid** has every bug by every release. A cell opens its job, to claim or to mark done.
- **Jobs** is what's left to do, most urgent first.
- **Releases** maps the upgrades, and says which fixes each would lose.
- **A bug's screen** has the same map for that bug, with its history and the team's notes.

[NOTES.md](NOTES.md) has the rules, and the questions that the brief left open.

## Starting it

    ADMIN_EMAIL=you@example.com ADMIN_PASSWORD='a long password' stet run --watch

That needs Node 22.15 or later. Open http://127.0.0.1:8081 and sign in with those details, which make you the lead. List the releases and their upgrades, and file a bug. Invite engineers under People, or let them in there once they've made accounts. `stet run` prints the mail that it would send.

To check a change, run `stet prove --thorough`, and then `stet test --thorough --scripts`. After changing a saved type, run `stet accept`.

## What's proved, and what's only tested

| Rule | How we know |
|-|-|
| A job has a warning exactly when its release is affected, lacks the fix, and can be reached by upgrades from one that has it | Proved of each job that the server builds, for any upgrades, including loops. That every job is then listed, counted and drawn with the right names is tested |
| Jobs with warnings come first | Proved of the sort that orders the jobs, which also drops none. Filters, pages and the order of the grid's rows are tested |
| Nobody gets a job except by claiming it while it's free, and only they or a lead can then change it | Proved for every mutation |
| Only a job's engineer marks it done, though a new branch may copy its parent's fix | Proved for every mutation |
| Only a lead declares a release unaffected, takes that back, or changes releases, upgrades and bugs | Proved for every mutation |
| Only the team changes jobs or writes notes, and a bug's history is never rewritten | Proved for every mutation. That each move gets into the history is tested |
| Anyone on the team may claim a free job, and finish their own | Proved of the function that decides. That the move is then saved is tested |
| No job or upgrade refers to something that's gone | Checked on every change |
| Outsiders see none of the work, and only leads manage accounts | Tested on every route, apart from a search for leaks through setting a password. The compiler also checks that a bug or its history is only read for someone on the team |

Races, lost replies, crashes and stale screens are tested, and nothing about the page is proved. The grid is worked out afresh for each request. With 2,000 bugs in 12 releases, as in test/large_team.py, that took about 0.1 s, and the server's memory peaked at about 120 MB.

## Reading the code

Start with src/state.stet for the data, src/rules.stet for how it may change, src/access.stet for who may do what, and src/warnings.stet for the warnings. The page starts in site/src/app.stet, and share/ has what both sides use.

The page uses Stet's look, data_table, zoomable, dialog, menus, toasts, tooltips, icons and MultiSelect. These parts might have fitted, and were left:
- **MultiSelect for a new bug's releases,** since checkboxes keep the ones that are being ruled out in view.
- **data_table's grid,** since a cell is a button, and not a value to type or paste.
- **sortable,** since the warnings order the jobs, and the upgrades order the releases.
- **tree_view,** since upgrades merge and loop, which a tree can't show.
- **tabs and panes,** since each screen's parts fit side by side, and **shortcuts,** since the app has no keys of its own.

## Putting it online
Stet's pages are experimental, and `stet doc KNOWN.pages` lists their known bugs.

For a hosting service, run `stet release --verify --target x86_64-linux-gnu` and then `stet deploy docker`, which adds a Dockerfile and out/backup. Ship everything in out/, and give it these settings. `stet doc DEPLOY BACKUPS` has the rest.
- HOST=0.0.0.0 serves other machines, and PORT is 8080 by default. HOSTS lists the names that people call it by, separated by commas, such as notes.example.com or a router's nas.lan or nas.fritz.box. The server refuses any other, apart from an address or a local name such as localhost.
- STET_BEHIND_PROXY=https says that a proxy in front of it handles TLS. With no proxy, as on a local network, set it to `none`. Passwords and cookies then travel unencrypted.
- DATA is the folder that it saves in, which has to be on a disk that lasts. After the first start, set DATA_THERE=1, so that it won't start empty if that disk is missing. Back it up with `out/backup --from FOLDER --to NEW_FOLDER`, and never with cp.
- ADMIN_EMAIL and ADMIN_PASSWORD add a lead. Use an address that's yours, since its mail can reset the password. If no lead can sign in, a new address adds another. Any lead can demote or disable the others.
- SMTP is the mail relay's HOST:PORT, and SMTP_LOGIN is user:password@HOST if it needs a login. MAIL_FROM is the sender's address, and SITE_URL is where a mail's links lead.
