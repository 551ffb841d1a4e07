.trays { display: grid; grid-template-columns: repeat(auto-fit, minmax(min(24rem, 100%), 1fr)); gap: 1rem }

.tray {
  --row: 1.85rem;
  display: grid;
  grid-template-columns: minmax(1.5rem, 1fr) minmax(0, 19rem) minmax(1.5rem, 1fr);
  margin: 0;
  padding-block: .75rem 1rem;
  overflow: hidden;
  border: 1px solid var(--border);
  border-radius: 18px;
  background: #070b10;
}
@media (pointer: coarse) { .tray:has(button) { --row: 2.6rem } }
.tray figcaption { grid-column: 1 / -1; padding: 0 1rem .5rem; color: var(--foreground) }
.tray ol { margin: 0; padding: 0; list-style: none }
.tray li { height: var(--row); margin: 0 }

/* The fibers */
.fan { width: 100%; height: calc(12 * var(--row)); overflow: visible }
ol + .fan, .fan:last-child { transform: scaleX(-1) }
.fan path { fill: none; vector-effect: non-scaling-stroke; transition: stroke .6s, opacity .6s }
.core { stroke: #8fb4dc24; stroke-width: 1.5 }
.halo { stroke: var(--glow); stroke-width: 8; opacity: 0 }
.tube { fill: var(--tube); stroke: #fff3; vector-effect: non-scaling-stroke }

/* A black jacket can't glow on a dark console, so it gets a pale edge. */
[data-jacket] { --glow: var(--jacket) }
[data-jacket=black] { --glow: #cfd8e3 }

:is([data-light=live], [data-light=warned]) .core { stroke: #a9c4e266 }
[data-light=waiting] .core { stroke: #8492a3; stroke-width: 2; stroke-dasharray: 3 5 }
[data-light=declined] .core { stroke: #8492a3; stroke-width: 2; stroke-dasharray: 1 7 }
[data-light=marked] .core { stroke: var(--glow); stroke-width: 2; stroke-dasharray: 6 4 }
[data-light=lit] .core { stroke: var(--jacket); stroke-width: 3 }
[data-light=lit] .halo { opacity: .25 }
[data-light=lit][data-jacket=black] .halo { stroke-width: 5; opacity: .9 }

/* The sleeves */
.sleeve-box { display: block; width: 100%; height: 100%; padding: 2px 0 }
.sleeve {
  display: flex;
  align-items: center;
  gap: .5rem;
  height: 100%;
  padding-inline: .3rem .55rem;
  border: 1px solid #1b2530;
  border-radius: 1rem;
  background: #0b1118;
  font-size: .8rem;
  text-align: start;
  transition: background .6s, box-shadow .6s;
}
.sleeve b { flex: none; width: 1.5rem; border: 1px solid color-mix(in srgb, var(--glow) 60%, transparent); border-radius: 1rem; color: var(--muted-foreground); font: 600 .7rem/1rem var(--font-code); text-align: center }
.carries { flex: 1; overflow: hidden; text-overflow: ellipsis; white-space: nowrap }
.carries small { font-size: .75rem }
.carries .owner { margin-inline-start: .2rem }
button:hover .sleeve { border-color: var(--glow) }

.sleeve[data-light=spare] small { color: #74828f }
.sleeve:is([data-light=live], [data-light=warned]) { border-color: #2c3947; background: #111a24 }
.sleeve[data-light=waiting] { border: 1px dashed #e3b341 }
.sleeve[data-light=declined] { border: 1px dashed #ff7b72 }
.sleeve[data-light=marked] { border: 1px dashed var(--glow); background: color-mix(in srgb, var(--glow) 14%, #0b1118) }
.sleeve[data-light=lit] { border-color: var(--glow); background: color-mix(in srgb, var(--jacket) 26%, #0b1118); box-shadow: 0 0 14px -2px var(--glow) }
.sleeve[data-light=lit] small { color: #dbe3ec }
.sleeve:is([data-light=lit], [data-light=marked]) b { background: var(--jacket); color: #04070a }
.sleeve[data-jacket=black] b { color: #cfd8e3 !important }

.state { display: flex; flex: none; color: var(--foreground) }
[data-light=warned] .state { color: #66778a }
[data-light=waiting] .state { color: #e3b341 }
[data-light=declined] .state { color: #ff7b72 }

.legend { display: flex; flex-wrap: wrap; gap: .25rem 1.25rem; padding: 0; color: var(--muted-foreground); font-size: .8rem; list-style: none }
.legend li { display: flex; align-items: center; gap: .35rem; margin: 0 }
