@import "stet/look";

/* The page is a dark console, so that a lit strand stands out. index.html turns dark mode on. */
@palette { color: #22b8cf; gray: cool }

:root {
  --radius: 6px;
  --font-code: ui-monospace, "SF Mono", Menlo, Consolas, "DejaVu Sans Mono", monospace;
}

.shell > main.flow { max-width: 86rem }
.short { max-width: 30rem }

.whoami { display: flex; align-items: center; gap: .5rem; color: inherit; text-decoration: none }
.whoami span { line-height: 1.2 }
.whoami small { display: block; color: var(--muted-foreground) }

/* Signing in */
.welcome { display: grid; gap: 2rem; align-content: center; min-height: 100dvh; padding: 1rem; text-align: center }
.sign-in { width: 100%; max-width: 24rem; margin-inline: auto; text-align: start }
.signed-out { visibility: hidden }
.sign-in-again { width: 26rem; border: 0; background: none; box-shadow: none }
.sign-in-again[open] { display: grid; gap: 1rem }
.sign-in-again > .row { order: -1 }
.sign-in-again::backdrop { background: var(--background) }
fieldset[name=code] { display: contents }
