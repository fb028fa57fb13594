@import "stet/look";

/* The main color is a cool one, so that red is left to mean that an upgrade brings a bug back. */
@palette { color: #3451b2; gray: cool }

/* Signing in */
.lobby { max-width: 28rem; padding-block-start: 10vh }
.lobby h1 { font-size: 1.375rem }
.lobby > .brand { display: flex; gap: 0.5rem; align-items: center; font-size: 1.25rem; font-weight: 650; text-decoration: none }
.account { max-width: 28rem }
.signed-out { visibility: hidden }
.sign-in-again { width: 26rem; border: 0; background: none; box-shadow: none }
.sign-in-again[open] { display: grid; gap: 1rem }
.sign-in-again > .row { order: -1 }
.sign-in-again::backdrop { background: var(--background) }
fieldset[name=code] { display: contents }

/* The grid needs more width than the look gives a page. */
@media (width >= 60rem) {
  .shell > :is(header, main) { max-width: none; padding-inline: max(2rem, (100% - 90rem) / 2) }
}

/* What several screens use */
.alert { max-width: none }
.empty > .button { margin-block-start: 0.75rem }
.me { color: inherit; text-decoration: none }
.cards { display: grid; gap: 0.75rem; grid-template-columns: repeat(auto-fill, minmax(min(20rem, 100%), 1fr)); padding: 0; list-style: none }
.cards > .card { --gap: 0.625rem; margin: 0; padding: 1rem }
.with-icon { display: flex; gap: 0.4rem; align-items: start }
.with-icon > svg { flex: none; height: 1lh }
.written { max-width: 75ch; white-space: pre-wrap; overflow-wrap: anywhere }

/* A message can name any number of withdrawn invitations. */
.toast { align-items: safe center; max-height: 45dvh; overflow-y: auto }

/* On a phone, a toast would otherwise cover the nav. */
@media (width < 48rem) { .toasts { --toasts-inset: auto 1rem calc(4.5rem + env(safe-area-inset-bottom)) auto } }

/* A job's colors, which badges, the grid's cells and the map's boxes all use */
:root { --fixed: light-dark(#14693a, #7bdca3); --broken: light-dark(#b3201b, #ff9d94); --shelved: light-dark(#6b3f94, #d3b3f2) }
.tone-warned { --ink: var(--broken); --wash: light-dark(#fde3e0, #4a1b1a) }
.tone-open { --ink: light-dark(#7a5200, #f0c869); --wash: light-dark(#fdf3d7, #382d12) }
.tone-claimed { --ink: light-dark(#2a46a3, #a9bcff); --wash: light-dark(#e4eafd, #1e2950) }
.tone-fixed { --ink: var(--fixed); --wash: light-dark(#e0f4e7, #143323) }
.tone-shelved { --ink: var(--shelved); --wash: light-dark(#f3ecfa, #2c2138) }
.tone-unaffected { --ink: var(--muted-foreground); --wash: var(--background) }

/* The pieces that describe a job */
.stage { display: inline-flex; gap: 0.35rem; align-items: center; max-width: 100%; padding: 0.2rem 0.55rem; border-radius: 0.375rem; background: var(--wash); color: var(--ink); font-size: 0.8125rem; font-weight: 550 }
.stage > svg { flex: none; width: 0.875rem; height: 0.875rem }
.stage > span { overflow: hidden; text-overflow: ellipsis; white-space: nowrap }
.severity { padding: 0.05rem 0.4rem; border: 1px solid var(--border); border-radius: 0.25rem; color: var(--muted-foreground); font-size: 0.75rem; font-weight: 550 }
.severity-high { border-color: var(--foreground); color: var(--foreground) }
.severity-critical { border-color: var(--foreground); background: var(--foreground); color: var(--background) }
.facts { display: grid; gap: 0.125rem; justify-items: start; overflow-wrap: anywhere }
.facts:empty { display: none }
.aside, .uncovered { color: var(--muted-foreground); font-size: 0.8125rem }
.earlier-fixes code { overflow-wrap: anywhere }
.bug-link { color: inherit; font-weight: 550; text-decoration: none; overflow-wrap: anywhere }
.bug-link:hover { text-decoration: underline }
.row-buttons { --gap: 0.375rem }
td .row-buttons { flex-wrap: nowrap; justify-content: end }
.job-dialog { text-align: start; white-space: normal }

/* Each stop of a warning is a block, so that no script or direction control in its name can turn the rest round. */
.path { color: var(--muted-foreground) }
.path > b { display: inline-block; font-weight: 400; white-space: nowrap }
.path > .is-fixed { color: var(--fixed); font-weight: 600 }
.path > .is-broken { color: var(--broken); font-weight: 600 }

/* A bug's screen and its forms */
.bug-heading { flex: 1 1 24rem; min-width: 0; overflow-wrap: anywhere }
.bug-dialog { width: 38rem }
.bug-dialog fieldset > .row { --gap: 0.5rem 1.5rem }
.pair { display: grid; gap: 1rem; grid-template-columns: 1fr 2fr; align-items: start }
.with-aside { display: grid; gap: 2rem; grid-template-columns: minmax(0, 1fr); align-items: start }
@media (width >= 70rem) { .with-aside { grid-template-columns: minmax(0, 1fr) 24rem } }
.history { display: grid; gap: 0.875rem; padding: 0; list-style: none }
.history > li { display: grid; gap: 0.625rem; grid-template-columns: auto minmax(0, 1fr) }
.history small { display: block }
.history .written { margin-block: 0.25rem; padding: 0.375rem 0.625rem; border-radius: 0.375rem; background: var(--muted) }

/* This is as high without Claim all as with it, so that the jobs' buttons don't move when it goes. */
.jobs-heading { align-items: start; min-height: 2.75rem }

/* The first screen */
.figures { --gap: 0.5rem 1.5rem; margin-block: 0; margin-inline-end: 1rem; padding: 0; color: var(--muted-foreground); list-style: none }
.figures a { color: inherit; text-decoration: none }
.figures a:hover { text-decoration: underline }
.figures b { color: var(--foreground); font-size: 1.25rem }
.warning-panel { --gap: 0.75rem; padding: 1rem; border-radius: var(--radius); background: light-dark(#fef1ef, #2c1515) }
.warning-panel h2 { color: var(--broken); font-size: 1rem }
.card-foot { justify-content: space-between; margin-block-start: auto }

/* Ten columns fit in a window that's 1366 pixels wide, with its scroll bar. */
.fix-grid td:first-child { min-width: min(15rem, 38vw); padding-block: 0.5rem }
.fix-grid :is(td, th):not(:first-child) { width: 6.4rem; padding-inline: 0.15rem; white-space: normal; overflow-wrap: anywhere }
.fix-grid .stage { display: flex; gap: 0.25rem; justify-content: start; width: 6.1rem; max-width: none; min-height: 2.25rem; padding-inline: 0.4rem 0.2rem }
.fix-grid .stage:hover { box-shadow: inset 0 0 0 1px var(--ink) }
.fix-grid .tone-warned { box-shadow: inset 0 0 0 1.5px var(--ink) }
.fix-grid .tone-unaffected { background: none; font-weight: 400 }

/* On a phone, a cell is just its icon. */
@media (width < 40rem) {
  .fix-grid :is(td, th):not(:first-child) { width: 3rem; font-size: 0.75rem; overflow-wrap: normal }
  .fix-grid .stage { justify-content: center; width: 2.6rem }
  .fix-grid .stage > span, .fix-grid .aside { display: none }
}

/* So that the grid starts on a phone's first screen, the heading is tighter, and the cards go in a row that scrolls. */
@media (width < 40rem) {
  .grid-heading { display: grid; gap: 0.5rem; grid-template-columns: 1fr auto; align-items: center }
  .grid-heading > .figures { --gap: 0 0.875rem; grid-area: 2 / 1 / 3 / 3; margin: 0 }
  .figures b { font-size: 1rem }
}
@media (width < 40rem), (height < 30rem) {
  .first-jobs { --gap: 0.5rem; padding: 0.75rem }
  .first-jobs > .row { flex-wrap: nowrap; align-items: baseline }
  .first-jobs > .row > a { white-space: nowrap }
  .first-jobs h2 { font-size: 0.875rem }
  .first-jobs > .cards { display: flex; gap: 0.5rem; overflow-x: auto; scroll-snap-type: x proximity }
  .first-jobs .card { --gap: 0.375rem; flex: 1 0 min(88%, 20rem); min-width: 0; padding: 0.625rem; scroll-snap-align: start }
  .first-jobs .bug-link { display: -webkit-box; overflow: hidden; -webkit-box-orient: vertical; -webkit-line-clamp: 2 }
}

/* The upgrade map */
.upgrade-map { overflow-x: auto; border: 1px solid var(--border); border-radius: var(--radius); background: var(--card) }
.upgrade-map svg:has(.box) { display: block; box-sizing: content-box; width: 100%; padding-block: 0.75rem 1.75rem }
.upgrade-map .arrow { fill: none; stroke: var(--muted-foreground); stroke-width: 1.25; marker-end: url(#arrow-head) }
.upgrade-map .arrow.is-warned { stroke: var(--broken); stroke-width: 2.5; marker-end: url(#warned-arrow-head) }
#arrow-head { fill: var(--muted-foreground) }
#warned-arrow-head { fill: var(--broken) }
.box > rect { fill: var(--wash); stroke: var(--ink); stroke-opacity: 0.35 }
.box.tone-warned > rect { stroke-opacity: 1; stroke-width: 1.5 }
.box > text { fill: var(--ink); font-size: 11.5px; text-anchor: middle }
.box > .name { font-size: 13px; font-weight: 650 }

/* The releases */
.hazards > .card { --gap: 0.375rem; padding: 0.75rem }
.release .row > .badge { max-width: 50%; overflow: hidden }
.support > .is-lesser > b { color: var(--shelved) }
.hazards h3 { font-size: inherit; font-weight: 400 }
.lost-fixes { max-height: 24rem; overflow-y: auto }
