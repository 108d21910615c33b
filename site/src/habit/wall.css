figure { display: grid; gap: 0.5rem; margin: 1.25rem 0 0; }
figcaption { display: flex; flex-wrap: wrap; align-items: center; gap: 0.5rem 1rem; color: inherit; }
.picked { flex: 1 1 20rem; margin: 0; font-size: 0.95rem; }

.wall { display: block; width: 100%; overflow: visible; cursor: crosshair; }
pattern circle { fill: var(--quiet); }
path { stroke: var(--alarm); stroke-width: 0.82; stroke-linecap: round; }
.pointer, .first-trial { fill: none; stroke: var(--ink); stroke-width: 2.5; vector-effect: non-scaling-stroke; }
.first-trial { stroke: var(--gold); }

@media (prefers-reduced-motion: no-preference) {
  path { animation: light-up 0.25s backwards; }
}

@keyframes light-up {
  from { stroke-width: 0; }
}

@media (width < 52rem) {
  .picked { min-height: 3em; }
}
