.stage {
  display: grid;
  grid-template-columns: minmax(0, 1fr) 21rem;
  align-content: center;
  gap: 1rem 3rem;
  min-height: 100svh;
  padding-block: 1rem;
  --chart-height: clamp(11rem, 100svh - 12rem, 34rem);
}

.readout { display: grid; grid-template-columns: repeat(4, 1fr); gap: 0.75rem; margin: 0 0 1.25rem; }
.readout div { border-top: 2px solid; padding-top: 0.4rem; }
.readout dt { color: var(--muted-foreground); font-size: 0.8rem; }
.readout dd { margin: 0; font: 600 clamp(1rem, 2.6vw, 1.9rem) / 1.2 var(--font-sans); font-variant-numeric: tabular-nums; white-space: nowrap; }
.readout small { font-size: 0.6em; font-weight: 400; }
.significant { color: var(--gold); }

.seen { stroke: var(--ink); stroke-width: 3; }
.unseen { stroke: var(--muted-foreground); stroke-width: 2; stroke-dasharray: 1 5; stroke-linecap: round; }
.now { --dot-size: 14px; box-shadow: 0 0 0 6px color-mix(in srgb, var(--ink) 16%, transparent); }

.panel { display: flex; flex-direction: column; justify-content: center; gap: 0.75rem; }

/* The fixed height keeps the buttons still while the words change. */
.gossip { min-height: 5.4em; margin: 0; font: italic 1.45rem / 1.35 var(--font-heading); }
.actions { display: grid; gap: 0.6rem; }
.actions button { min-height: 3rem; }
.hint { text-align: center; }
.stop { font-weight: 600; transition: background-color 0.3s, box-shadow 0.3s; }
.stop.tempting { background: var(--gold); box-shadow: 0 0 0 5px color-mix(in srgb, var(--gold) 25%, transparent); }

.reveal { display: grid; gap: 0.7rem; outline: none; }
.reveal p { margin: 0; }
.reveal h3 { margin: 0; font-size: 2rem; line-height: 1.1; }
.false_victory h3 { color: var(--alarm); }
.true_discovery h3 { color: var(--found); }
.missed_effect h3 { color: var(--missed); }

.record { display: grid; grid-template-columns: 1fr 1fr; gap: 0 1.25rem; margin: 0; padding: 0; font-size: 0.85rem; }
.record li { display: flex; justify-content: space-between; padding-block: 0.3rem; border-top: 1px solid var(--rule); }

@media (width < 52rem) or (height < 30rem) {
  .stage { grid-template-columns: minmax(0, 1fr) 15rem; gap: 1rem 1.5rem; }
  .gossip { font-size: 1rem; }
}

@media (height < 30rem) {
  .stage { --chart-height: calc(100svh - 7rem); }
  .actions { grid-template-columns: auto auto; }
  .actions button { padding-inline: 0.4rem; }
  .stop { grid-column: 1 / -1; }
}

@media (width < 36rem) or ((width < 52rem) and (orientation: portrait)) {
  .stage { grid-template-columns: minmax(0, 1fr); --chart-height: clamp(11rem, 100svh - 25.6rem, 34rem); }
  .gossip { min-height: 4.1em; font-size: 1.1rem; }
  .actions { grid-template-columns: 1fr 1fr; }
  .stop { grid-column: 1 / -1; }
  .reveal h3 { font-size: 1.5rem; }
}

/* In a short window the buttons share one row, and wrap their words. */
@media (width < 36rem) and (height < 37rem), (width < 52rem) and (orientation: portrait) and (height < 37rem) {
  .stage { --chart-height: clamp(11rem, 100svh - 22rem, 34rem); }
  .actions { grid-template-columns: 4fr 3fr 2fr; gap: 0.4rem; }
  .actions button { grid-column: auto; height: auto; min-height: 3rem; padding-inline: 0.4rem; line-height: 1.15; white-space: normal; }
}

/* With no room for the panel beside the chart or below it, the gossip gives way to the evidence. */
@media (width < 36rem) and (height < 30rem) {
  .stage { gap: 0.25rem; padding-block: 0.25rem; --chart-height: max(7.75rem, 100svh - 8rem); }
  .readout { margin-bottom: 0.25rem; }
  .readout dt { white-space: nowrap; }
  .panel > .kicker, .gossip, .hint { display: none; }
}
