.chart {
  display: grid;
  grid-template-rows: auto 1fr;
  height: var(--chart-height, 24rem);
  padding: 0 0.9rem 1.7rem 0;
  font-size: 0.78rem;
  color: var(--muted-foreground);
}

.axis-title { margin: 0 0 0.4rem; }
.plot { position: relative; margin-left: 1.6rem; border-bottom: 1px solid var(--rule-strong); }
svg { position: absolute; inset: 0; width: 100%; height: 100%; pointer-events: none; }
svg :global(path) { fill: none; stroke-linejoin: round; vector-effect: non-scaling-stroke; }

.level { position: absolute; inset-inline: 0; border-top: 1px solid var(--rule); pointer-events: none; }
.level.zero { border-color: var(--rule-strong); }
.level span { position: absolute; right: calc(100% + 0.5rem); translate: 0 -50%; }
.tick { position: absolute; top: calc(100% + 0.3rem); translate: -50% 0; white-space: nowrap; pointer-events: none; }

.dot {
  position: absolute;
  width: var(--dot-size, 7px);
  aspect-ratio: 1;
  border-radius: 50%;
  background: var(--tone, var(--ink));
  translate: -50% -50%;
  pointer-events: none;
}

.bar {
  position: absolute;
  inset: 0 0 auto;
  border-bottom: 1.5px dashed var(--gold);
  background: color-mix(in srgb, var(--gold) 9%, transparent);
  pointer-events: none;
}

.bar span { position: absolute; top: 0; right: 0; padding: 0.3rem 0.6rem; background: color-mix(in srgb, var(--gold) 9%, var(--paper)); color: var(--gold); font-weight: 600; }
