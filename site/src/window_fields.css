.window-fields { display: grid; grid-template-columns: 1fr 1fr; gap: .75rem }
.window-fields label:first-child { grid-column: 1 / -1 }
