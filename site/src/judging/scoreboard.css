h3 { margin: 0 0 0.2rem; font-size: 1.2rem; }
.scoreboard > .note { margin-bottom: 0.6rem; }
.name { display: flex; align-items: center; gap: 0.7rem; padding-block: 0.3rem; }
@media (width < 40rem) {
  .name { flex-wrap: wrap; }
}

.sketch { flex: none; width: 3.4rem; overflow: visible; fill: var(--gold); stroke: var(--gold); stroke-width: 2; }
