.closures { display: grid; grid-template-columns: repeat(auto-fill, minmax(min(22rem, 100%), 1fr)); gap: 1rem; padding: 0; list-style: none }
.closure { position: relative; display: flex; justify-content: space-between; align-items: start; gap: 1rem }
.closure h2 { font-size: 1.05rem }
.dots { display: grid; grid-template-columns: repeat(12, 7px); gap: 6px 3px; padding-top: .35rem }
.dots i { height: 7px; border-radius: 50%; background: var(--border) }
.dots .live { background: var(--jacket); box-shadow: 0 0 0 1px #fff4 }

/* The link covers its whole tile. */
.closure a { color: inherit; text-decoration: none }
.closure a::after { content: ""; position: absolute; inset: 0 }
.closure:hover { border-color: var(--primary) }
