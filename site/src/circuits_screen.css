.route { display: flex; flex-wrap: wrap; row-gap: 1.5rem; padding: 0; list-style: none }
.route li { position: relative; display: grid; flex: 0 0 13rem; gap: .15rem; align-content: start; padding-top: 1.4rem }
.route li::before { content: ""; position: absolute; top: 5px; width: 100%; height: 2px; background: var(--primary) }
.route li:last-child::before { width: 0 }
.route li::after { content: ""; position: absolute; top: 0; width: 12px; height: 12px; border: 2px solid var(--primary); border-radius: 50%; background: var(--card) }
