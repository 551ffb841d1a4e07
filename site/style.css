@import "stet/look";

/* The page is a dark console, so that a lit strand stands out. index.html turns dark mode on. */
@palette { color: #22b8cf; gray: cool }

:root {
  --radius: 6px;
  --font-code: ui-monospace, "SF Mono", Menlo, Consolas, "DejaVu Sans Mono", monospace;
}

.dark {
  --background: #0c1117;
  --card: #121922;
  --popover: #151d28;
  --border: #222d3a;
  --secondary: #222d3a;
  --muted: #1a232f;
  --accent: #1f2a37;
}

.shell > main.flow { max-width: 86rem }
@media (min-width: 48rem) { .shell > header { padding-inline: max(2.5rem, 50vw - 40.5rem) } }
main.flow > section:not(.card) { padding-top: 0; border-top: 0 }
small { color: var(--muted-foreground) }
small.danger { color: #ff7b72 }
.short { max-width: 30rem }
.centered { margin-inline: auto }
@media (max-width: 40rem) { .stats { grid-template-columns: repeat(3, 1fr); gap: .75rem } }

/* A form's error is scrolled to, and mustn't end up under the header, or the bar at a phone's foot. */
.form-error { scroll-margin-block: 4.5rem }

.whoami { display: flex; align-items: center; gap: .5rem; color: inherit; text-decoration: none }
.whoami span { line-height: 1.2 }
.whoami small { display: block }

/* Signing in */
.welcome { display: grid; gap: 2.5rem 2rem; align-content: center; align-items: center; max-width: 68rem; min-height: 100dvh; margin-inline: auto; padding: 1.5rem }
.welcome hgroup { grid-column: 1 / -1; text-align: center }
.welcome hgroup p { margin-inline: auto }
@media (min-width: 48rem) { .welcome { grid-template-columns: minmax(0, 1fr) 22rem } }
.sign-in { width: 100%; max-width: 24rem; margin-inline: auto }
.signed-out { visibility: hidden }
.sign-in-again { width: 26rem; border: 0; background: none; box-shadow: none }
.sign-in-again[open] { display: grid; gap: 1rem }
.sign-in-again > .row { order: -1 }
.sign-in-again::backdrop { background: var(--background) }
fieldset[name=code] { display: contents }

/* A permit's screens have the trays on one side, and a column of cards on the other. */
.workbench { display: grid; grid-template-columns: minmax(0, 1fr) 23rem; gap: 1.5rem; align-items: start }
@media (width > 60rem) {
  .workbench { grid-template-rows: auto 1fr }
  .workbench > :nth-child(2) { grid-row: span 2 }
}
@media (max-width: 60rem) {
  .workbench { grid-template-columns: minmax(0, 1fr) }
  .answer-first > aside { order: -1 }
}
.workbench .card h2 { font-size: 1rem }
.workbench h2 small { font-weight: normal }

h1 .badge { margin-inline-start: .75rem; font-size: .85rem; letter-spacing: normal; vertical-align: middle }
.reference { font-family: var(--font-code); font-size: .9em }

.facts { margin-bottom: 1.5rem; display: flex; flex-wrap: wrap; gap: .75rem 2.5rem }
.facts dt { color: var(--muted-foreground); font-size: .8rem }
.facts dd { margin: 0; font-weight: 500; overflow-wrap: anywhere }
.facts .notes { flex: 1 1 18rem }
.facts .notes dd { font-weight: normal; white-space: pre-line }

.party { display: grid; grid-template-columns: minmax(0, 1fr) auto; gap: .1rem .75rem; overflow-wrap: anywhere }
.party + .party { padding-top: .75rem; border-top: 1px solid var(--border) }
.party > :nth-child(n + 3) { grid-column: 1 / -1; margin: 0 }
.party p { font-size: .875rem }
.undelivered { display: grid; padding-top: .25rem }
.party > button.small { justify-self: start; margin-top: .35rem }

.officer .status { white-space: normal }
.signed-notes { display: grid }
.signed-notes p { margin: 0 }
.signed-notes blockquote { margin: .25rem 0 0; font-size: .875rem; overflow-wrap: anywhere; white-space: pre-line }

.lamps { display: inline-flex; flex-wrap: wrap; gap: 5px; max-width: 175px; vertical-align: middle }

/* Each card's link covers the whole card. */
.job-cards { display: grid; grid-template-columns: repeat(auto-fill, minmax(min(21rem, 100%), 1fr)); gap: 1rem; padding: 0; list-style: none }
.job-cards > li { position: relative; display: grid; gap: .25rem; align-content: start; margin: 0 }
.job-cards > li:hover { border-color: var(--primary) }
.job-cards a { color: inherit; font-weight: 600; text-decoration: none }
.job-cards a::after { content: ""; position: absolute; inset: 0 }
.job-cards p { margin: .25rem 0 0 }
