.trade { display: grid; gap: 0.6rem; }
.trade .kicker { font-size: 0.7rem; }
p, h3 { margin: 0; }

.gauge {
  display: grid;
  grid-template: "title title" "figure goal" "meaning meaning" "meter meter" / auto 1fr;
  gap: 0.2rem 0.5rem;
  align-content: start;
  align-items: baseline;
  padding-top: 0.6rem;
  border-top: 1px solid var(--rule);
}

.meaning { grid-area: meaning; }
.gauge h3 { grid-area: title; font: 600 0.95rem / 1.2 var(--font-sans); }
.figure { grid-area: figure; color: var(--tone); font: 600 2.1rem / 1.05 var(--font-heading); font-variant-numeric: lining-nums tabular-nums; white-space: nowrap; }

.meter { grid-area: meter; position: relative; height: 0.55rem; margin-block: 0.35rem 0.2rem; border-radius: 2px; background: var(--rule); }
.filled { display: block; height: 100%; border-radius: inherit; background: var(--tone); transition: width 0.15s; }
.limit { position: absolute; inset-block: -0.25rem; border-left: 2px solid var(--ink); }
.goal { grid-area: goal; color: var(--muted-foreground); font-size: 0.8rem; text-align: right; }
.goal.met { color: var(--ink); font-weight: 600; }

.on-floors { padding-top: 0.6rem; border-top: 1px solid var(--rule); }
.progress { padding: 0.5rem 0.7rem; border-radius: var(--radius); background: var(--rule); font-size: 0.85rem; font-weight: 600; }
.progress.done { background: var(--found); color: var(--sheet); }

/* Here the gauges sit above the chart, so their height mustn't change during a drag, or as a floor
   comes or goes. */
@media (width < 58rem) {
  .trade { grid-template-columns: repeat(4, minmax(0, 1fr)); gap: 0.4rem 0.7rem; }
  .trade > p { grid-column: 1 / -1; }
  .gauge h3, .goal { font-size: 0.72rem; white-space: nowrap; }
  .gauge { grid-template: "title" "figure" "meter" "goal" / minmax(0, 1fr); gap: 0.1rem; padding-top: 0.4rem; }
  .goal { text-align: left; }
  .figure { font-size: 1.5rem; }
  .on-floors { box-sizing: content-box; min-height: 2lh; padding-top: 0.4rem; font-size: 0.78rem; }
  .meaning { display: none; }
  .progress { overflow: hidden; font-size: 0.72rem; text-overflow: ellipsis; white-space: nowrap; }
}

@media (width < 40rem) {
  .trade { grid-template-columns: repeat(2, minmax(0, 1fr)); }
}

@media (width < 24rem) {
  .on-floors { min-height: 3lh; }
}
