.nights { --label: 7rem; padding: .5rem 1rem; border: 1px solid var(--border); border-radius: 12px; background: #070b10 }
.scale { display: grid; grid-template-columns: repeat(8, 1fr); margin-left: var(--label); font-family: var(--font-code) }
.scale small { justify-self: start; translate: -50% }
.night { display: grid; grid-template-columns: var(--label) minmax(0, 1fr); align-items: center; border-top: 1px solid var(--border) }
.night p { margin: 0; padding-block: .25rem; font-size: .8rem; line-height: 1.2 }
.night p small { display: block }

/* A line marks every third hour, and the hours of darkness are shaded. */
.lanes {
  position: relative;
  display: grid;
  gap: 3px;
  align-self: stretch;
  align-content: center;
  padding-block: 6px;
  background:
    linear-gradient(90deg, #1b2530 1px, transparent 0) 0 0 / 12.5% 100%,
    linear-gradient(90deg, transparent 37.5%, #0d1622 0 75%, transparent 0);
}
.now { position: absolute; inset-block: 0; width: 2px; background: var(--primary) }

.lanes a {
  --tone: #e3b341;
  min-width: 4px;
  overflow: hidden;
  border: 1px dashed var(--tone);
  border-radius: 4px;
  background: color-mix(in srgb, var(--tone) 12%, #070b10);
  color: var(--foreground);
  font-size: .8rem;
  line-height: 1.45rem;
  text-decoration: none;
  text-indent: .5rem;
  text-overflow: ellipsis;
  white-space: nowrap;
}
.lanes a:hover { filter: brightness(1.3) }
.lanes [data-status=ready] { --tone: var(--primary) }
.lanes [data-status=lapsed] { --tone: var(--muted-foreground) }
.lanes :is([data-status=signed], [data-status=under_way], [data-status=overrunning]) { --tone: #3fb968; border-style: solid; background: color-mix(in srgb, var(--tone) 32%, #070b10) }
.lanes a:is(.in-conflict, [data-status=overrunning]) { --tone: #ff7b72 }

/* On a phone the date goes above its row, and a name may run past the end of its bar. */
@media (max-width: 40rem) {
  .nights { --label: 0px; overflow: hidden }
  .night { display: block }
  .night p small { display: inline }
  .lanes a { overflow: visible; font-size: .7rem; text-indent: .2rem }
}
