.routing { display: grid; grid-template-columns: auto 1fr; gap: .35rem 1rem; padding-top: .75rem; border-top: 1px solid var(--border); font-size: .875rem }
.routing dt { color: var(--muted-foreground); font-weight: normal }
.routing dd { margin: 0; font-weight: 500 }
.offers { display: grid; gap: .4rem }
.offers p { margin: 0 }
.empty { padding: 1.25rem }

/* The form stays in view beside a long column of trays, if the window is tall enough for it. Its warnings and offers can make it taller. */
@media (width > 60rem) and (height > 52rem) { form { position: sticky; top: 4.5rem; max-height: calc(100dvh - 5.5rem); overflow-y: auto } }
