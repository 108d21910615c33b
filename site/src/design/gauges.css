.trade { display: grid; gap: 0.9rem; }
.trade .kicker { font-size: 0.7rem; }
p, h3 { margin: 0; }

.gauge { display: grid; gap: 0.2rem; align-content: start; padding-top: 0.7rem; border-top: 1px solid var(--rule); }
.gauge h3 { font: 600 0.95rem / 1.2 var(--font-sans); }
.figure { color: var(--tone); font: 600 2.3rem / 1.05 var(--font-heading); font-variant-numeric: lining-nums tabular-nums; white-space: nowrap; }

.meter { position: relative; height: 0.55rem; margin-block: 0.35rem 0.2rem; border-radius: 2px; background: var(--rule); }
.filled { display: block; height: 100%; border-radius: inherit; background: var(--tone); transition: width 0.15s; }
.limit { position: absolute; inset-block: -0.25rem; border-left: 2px solid var(--ink); }
.goal { color: var(--muted-foreground); font-size: 0.8rem; }
.goal.met { color: var(--ink); font-weight: 600; }

.progress { padding: 0.5rem 0.7rem; border-radius: var(--radius); background: var(--rule); font-size: 0.85rem; font-weight: 600; }
.progress.done { background: var(--found); color: var(--sheet); }

/* Here the gauges sit above the chart, so their height mustn't change during a drag. */
@media (width < 58rem) {
  .trade { grid-template-columns: repeat(3, minmax(0, 1fr)); gap: 0.4rem 0.7rem; }
  .trade > p { grid-column: 1 / -1; }
  .gauge h3, .goal { font-size: 0.72rem; white-space: nowrap; }
  .figure { font-size: 1.5rem; }
  .meaning { display: none; }
  .progress { overflow: hidden; font-size: 0.72rem; text-overflow: ellipsis; white-space: nowrap; }
}
