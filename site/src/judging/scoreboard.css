h3 { margin: 0 0 0.2rem; font-size: 1.2rem; }
.scoreboard > .note { margin-bottom: 0.6rem; }
.name { display: flex; flex-wrap: wrap; align-items: center; gap: 0.3rem 0.7rem; }
.sketch { flex: none; width: 3.4rem; overflow: visible; fill: var(--gold); stroke: var(--gold); stroke-width: 2; }
