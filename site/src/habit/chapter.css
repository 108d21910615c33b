.experiment { display: grid; grid-template-columns: 23rem minmax(0, 1fr); gap: 1.5rem 3rem; margin-top: 2.5rem; --chart-height: 20rem; }
.controls { display: grid; align-content: start; gap: 1rem; }
figure { margin: 0; }

.count p:first-child { margin: 0; color: var(--alarm); font: 600 1.5rem / 1.15 var(--font-heading); }
.count b { font-size: 3.6rem; font-variant-numeric: lining-nums tabular-nums; }

.paces { display: grid; gap: 2px; margin: 0; padding: 0; border: 0; }
.paces legend { display: flex; justify-content: space-between; width: 100%; margin-bottom: 0.4rem; }

.pace {
  display: grid;
  grid-template-columns: auto 7.5rem 1fr 3rem;
  align-items: center;
  gap: 0.55rem;
  padding: 0.5rem;
  border-radius: var(--radius);
  font-weight: 400;
  cursor: pointer;
}

.pace:hover, .pace:has(:checked) { background: var(--rule); }
.pace > * { grid-column: auto; }
.pace input { margin: 0; }
.pace b { text-align: right; font-variant-numeric: tabular-nums; }
.length span { display: block; height: 0.7rem; border-radius: 2px; background: var(--alarm); opacity: 0.45; transition: width 0.3s; }
.pace:has(:checked) .length span { opacity: 1; }

.glance { position: absolute; inset-block: 0; border-left: 1px solid color-mix(in srgb, var(--gold) 25%, transparent); }
.followed { stroke: var(--ink); stroke-width: 3; }
.cut-short { stroke: var(--ink); stroke-width: 2; stroke-dasharray: 1 5; stroke-linecap: round; }

.own {
  display: flex;
  flex-wrap: wrap;
  align-items: center;
  gap: 0.75rem 2rem;
  margin-top: 1.5rem;
  padding: 0.9rem 1.25rem;
  border-radius: var(--radius);
  background: color-mix(in srgb, var(--gold) 10%, transparent);
}

.own p { flex: 1 1 22rem; margin: 0; }

@media (width < 52rem) {
  .experiment { grid-template-columns: minmax(0, 1fr); margin-top: 1.5rem; --chart-height: 16rem; }
}
