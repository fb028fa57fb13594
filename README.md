# No Fix Left Behind

This is a web app for a kernel team that has to carry each fix to several phone releases. The lead lists the releases, the upgrades allowed between them, and the bugs. Each bug has a *job* in each release, which an engineer claims and then marks done. If one release has a fix and its phones can upgrade to a release that lacks it, the app warns of that, and puts the job first.

## Try it

With Stet and Node 22.15 or later, run this in the project's folder:

    ADMIN_EMAIL=you@example.com ADMIN_PASSWORD='a long password' stet run --watch

1. Open http://127.0.0.1:8081 and sign in with that address and password. You're now the lead.
2. Go to **Releases**. Press **Add a release**, type `OS 14` as its name, and press **Add**. Add `OS 15` in the same way.
3. On OS 14's card, type `OS 15` under **Upgrades to**, and press Enter.
4. Go to **Grid**. Press **File a bug**, type `Leak` as its title, and press **File it**. The bug's screen opens.
5. In the row for OS 14, press **Claim** and then **Mark done**. Press **Mark done** again in the dialog, where the commit is optional.
6. The screen now warns, "A phone that has this fix could lose it by upgrading to OS 15." The warning OS 14 → OS 15 is also at the top of **Grid** and **Jobs**.
7. To clear it, claim the job in OS 15 on the bug's screen, and mark it done. The screen then says, "No release has this bug."

To bring in engineers, invite them under **People**, or let them in there once they've made accounts. `stet run` prints the mail that it would send.

## What else it does

- **Grid** shows every bug by every release, and **Jobs** lists the work that's left, most urgent first. **Releases** maps the upgrades, and says which fixes each would lose.
- A bug's screen has its history and the team's notes. **Claim all** there takes all of its free jobs in one press.
- The lead can declare a release unaffected by a bug, which is called a *ruling*. A release that's branched from another starts with a *copy* of each of its fixes and rulings.
- The lead sets each release's *support*. Full covers every bug, Critical only covers critical bugs, and Ended covers none. An open job that isn't covered is *shelved*, unless it has a warning. A shelved job still lacks its fix, but it doesn't count as *left*, and Jobs only lists it if Shelved is ticked under Status.

[NOTES.md](NOTES.md) has the rest of the rules.

## What's proved, and what's only tested

These are proved of what the server saves and sends:
- A job has a warning exactly when its release is affected, lacks the fix, and can be reached by upgrades from one that has it. Each warning names a real series of upgrades. The grid's count of warnings is right, and the report for Releases lists every fix that upgrading would lose, and no other.
- On each page of Jobs or the grid, the rows with warnings come first. With no search or filter, that holds across pages too, for up to a million rows.
- Nobody gets a job except by claiming it while it's free. Only they or a lead can then change it, and only they can mark it done, though a new branch copies its parent's fix.
- An allowed move, such as a claim, is saved with an event in the bug's history, provided that the job and its copies are as the caller saw them. Reopening a fix or taking back a ruling opens just that job and its copies. An event stays as it was saved until its bug is deleted.
- Claim all claims just those of the jobs it's sent that a single Claim would get. Its answer names those, and the releases that still have the bug and whose job isn't the caller's.
- A job is sent as shelved exactly when it's open, uncovered and without a warning, and nobody can claim it then. Changing support changes no warning.
- Before a release is removed, its support is changed or a bug is deleted, the figures that the lead is asked about are right. The change is refused if they no longer are.
- Only a lead makes or takes back a ruling, or changes releases, upgrades, bugs or someone's saved name. Nobody outside the team changes a job or writes a note, and the queries for bugs, jobs and releases refuse them.
- No change leaves an upgrade, a job or an event that refers to something that's gone.

The proofs take the word of Stet's libraries, such as its store, and they don't rule out a panic, or running out of time or memory.

Three rules are checked as the server runs, and aren't proved. No unused invitation outlasts the lead who's saved as its sender, no copy outlasts a change to its original (other than the removal of that release), and a copy that's reopened matches its original.

**Nothing about the page is proved.** What it draws, and that it sends back what it showed, are only tested. On the server, only tests cover signing in, managing accounts, and that no reply gives away a bug or an email address. The same goes for searches, filters, the order after warnings, that a list has each job just once, that a warning's way is a shortest one, and the titles and people's names that are sent. Refusing text that can't be seen is only tested too, as are crashes and races. src/comparison.tests plays generated steps against the server and a plain model, and compares what the screens are sent after each.

## Limits

- Each screen is worked out afresh for every open tab after every change, so size matters. Take a chain of releases, of which the first half have every fix and the rest have none. With 40 releases and 2,000 bugs, the grid takes 0.1 to 0.2 s, and Releases up to 1 s. With 20,000 bugs, Releases takes 7 to 13 s.
- In such a chain, the grid is refused at 120 releases and 25 bugs, and Releases at 60 releases and 20,000 bugs. The screen then says "Something went wrong." Releases has the only controls for upgrades, support and removals, so those go with it.
- Lowering a bug's severity, or removing a release, can shelve jobs without saying so first.
- A lead can make a second account of theirs a lead before they're removed, so look through People afterwards.
- After Cancel on withdrawing an upgrade, a screen reader is still told "Removed", though the upgrade stays.
- The rule that text must be seen knows nothing of fonts. It accepts a character that some font draws blank, and names that differ only by look-alike letters, such as a Latin and a Cyrillic O.
- A search, or a set of filters, of over 8,000 bytes is refused. A bug's notes have no limit on their number, and its screen loads them all.

## Upgrading from an earlier version

- Back up the data first, since an earlier version may refuse what this one saves.
- Withdraw or send again any invitation that People shows as just "invited". It was saved with no sender, so it won't go when that lead is demoted or disabled.
- Copies that were saved before copies were marked load as the branch's own fixes and rulings, so reopen those by hand when their original is reopened. A bug's history names each, as in "branched Fold from OS 14, already fixed".
- Releases that were saved with no support start with Full. Saved text that can't be seen stays as it is.

## Putting it online

Stet's pages are experimental, and `stet doc KNOWN.pages` lists their known bugs.

For a hosting service, run `stet release --verify --target x86_64-linux-gnu` and then `stet deploy docker`, which adds a Dockerfile and out/backup. Ship everything in out/, and give it these settings. `stet doc DEPLOY BACKUPS` has the rest.
- HOST=0.0.0.0 serves other machines, and PORT is 8080 by default. HOSTS lists the names that people call it by, separated by commas, such as notes.example.com or a router's nas.lan or nas.fritz.box. The server refuses any other, apart from an address or a local name such as localhost.
- STET_BEHIND_PROXY=https says that a proxy in front of it handles TLS. With no proxy, as on a local network, set it to `none`. Passwords and cookies then travel unencrypted.
- DATA is the folder that it saves in, which has to be on a disk that lasts. After the first start, set DATA_THERE=1, so that it won't start empty if that disk is missing. Back it up with `out/backup --from FOLDER --to NEW_FOLDER`, and never with cp.
- ADMIN_EMAIL and ADMIN_PASSWORD add a lead. Use an address that's yours, since its mail can reset the password. If no lead can sign in, a new address adds another. Any lead can demote or disable the others.
- SMTP is the mail relay's HOST:PORT, and SMTP_LOGIN is user:password@HOST if it needs a login. MAIL_FROM is the sender's address, and SITE_URL is where a mail's links lead.

## Reading the code

Start with src/state.stet for the data, src/rules.stet for how it may change, and src/access.stet for who may do what. Then read src/warnings.stet for the warnings, src/jobs.stet and src/claim_all.stet for the moves, src/survey.stet for how the screens' rows are made, and src/texts.stet for which text is refused. src/screen_rules.stet and src/move_rules.stet define the words that the claims use, and src/proofs/ has their lemmas. The page starts in site/src/app.stet, and share/ has what both sides use.

To check a change, run `stet prove --thorough`, and then `stet test --thorough --scripts`. After changing a saved type, run `stet accept`.

The page uses Stet's look, data_table, zoomable, dialog, menus, toasts, tooltips, icons and MultiSelect. These parts might have fitted, and were left out:
- A new bug's releases don't use MultiSelect, since checkboxes keep the ones that are being ruled out in view.
- The grid doesn't use data_table's grid, since a cell is a button, and not a value to type or paste.
- Nothing uses sortable, since the warnings order the jobs, and the upgrades order the releases.
- The map doesn't use tree_view, since upgrades merge and loop.
- There are no tabs, panes or shortcuts, since each screen's parts fit side by side, and the app has no keys of its own.
