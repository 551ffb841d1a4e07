.log h2 { margin-bottom: .5rem; font-size: 1rem }
.log ol { padding: 0; list-style: none }
.log li { display: grid; grid-template-columns: 8.5rem minmax(0, 1fr); align-items: baseline; margin: 0; padding-block: .4rem; border-top: 1px solid var(--border); font-size: .875rem; overflow-wrap: anywhere }
.log p { margin: 0 }
.log blockquote { margin: .25rem 0 0 }

/* There's room for a date with its year. On a phone, the time goes under it. */
@media (width > 40rem) { .log li { grid-template-columns: 10.5rem minmax(0, 1fr) } }
