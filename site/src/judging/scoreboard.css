h3 { margin: 0 0 0.2rem; font-size: 1.2rem; }
.scoreboard > .note { margin-bottom: 0.6rem; }
.name { display: flex; flex-wrap: wrap; align-items: center; gap: 0.2rem 0.7rem; padding-block: 0.3rem; }

/* The columns fit only if their words can wrap. */
.scoreboard :global(:is(th, th *, td)) { white-space: normal; }
.scoreboard :global(th button) { height: auto; padding-block: 0.25rem; text-align: end; }
.interval { display: block; white-space: nowrap; }
.row-buttons { display: flex; justify-content: end; gap: 0.4rem; white-space: nowrap; }

/* Just before the rows turn into cards, they fit only with less padding. */
@media (width < 56rem) {
  .scoreboard :global(:is(th, td):not(:last-child)) { padding-inline-end: 0; }
}

.sketch { flex: none; width: 3.4rem; overflow: visible; fill: var(--gold); stroke: var(--gold); stroke-width: 2; }
.floor { fill: var(--floor); stroke: var(--floor); }
