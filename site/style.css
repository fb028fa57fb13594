@import "stet/look";

/* The main color is a cool one, so that red is left to mean that an upgrade brings a bug back. */
@palette { color: #3451b2; gray: cool }

/* Signing in */
.lobby { max-width: 28rem; padding-block-start: 10vh }
.lobby > .brand { display: flex; gap: 0.5rem; align-items: center; font-size: 1.25rem; font-weight: 650; text-decoration: none }
.signed-out { visibility: hidden }
.sign-in-again { width: 26rem; border: 0; background: none; box-shadow: none }
.sign-in-again[open] { display: grid; gap: 1rem }
.sign-in-again > .row { order: -1 }
.sign-in-again::backdrop { background: var(--background) }
fieldset[name=code] { display: contents }

/* What several screens use */
.me { color: inherit; text-decoration: none }
.cards { display: grid; gap: 0.75rem; grid-template-columns: repeat(auto-fill, minmax(min(20rem, 100%), 1fr)); padding: 0; list-style: none }
.cards > .card { --gap: 0.625rem; margin: 0; padding: 1rem }
.with-icon { display: flex; gap: 0.4rem; align-items: start }
.with-icon > svg { flex: none; margin-block-start: 0.2em }
