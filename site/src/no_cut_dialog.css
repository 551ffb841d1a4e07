.weekdays { display: grid; grid-template-columns: repeat(auto-fill, minmax(8rem, 1fr)); gap: .5rem }
.clock-times { display: grid; grid-template-columns: 1fr 1fr; gap: .75rem }
