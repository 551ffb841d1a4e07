.swatch { display: inline-block; flex: none; width: 10px; height: 10px; border: 1px dashed var(--muted-foreground); border-radius: 50% }
.swatch.lit { border: 0; background: var(--jacket); box-shadow: 0 0 6px var(--jacket) }
.swatch.lit[data-jacket=black] { box-shadow: 0 0 0 1px #cfd8e3, 0 0 6px #cfd8e3 }
.strand-chip { display: inline-flex; align-items: center; gap: .45rem; margin-inline-start: .15rem; color: var(--muted-foreground); font-size: .85rem; white-space: nowrap }
