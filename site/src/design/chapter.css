.workbench {
  display: grid;
  grid-template: "presets gauges" auto "chart gauges" auto "tools gauges" 1fr / minmax(0, 1fr) 18.5rem;
  gap: 1rem 2.5rem;
  margin-top: 2.5rem;
  padding: 1.5rem;
  border: 1px solid var(--rule);
  border-radius: 12px;
  background: var(--sheet);
  --chart-height: clamp(18rem, 100svh - 20rem, 30rem);
}

.gauges { grid-area: gauges; }
figure { grid-area: chart; margin: 0; }
.tools { grid-area: tools; display: grid; align-content: start; gap: 0.6rem; }
.presets { grid-area: presets; display: flex; flex-wrap: wrap; align-items: center; gap: 0.4rem; }
.presets button[aria-pressed="true"] { background: var(--ink); color: var(--sheet); }
.about { margin: 0; font-size: 0.9rem; }
.legend { display: flex; flex-wrap: wrap; gap: 0.1rem 1rem; margin-top: 0; }
.floor-hint { flex-basis: 100%; color: var(--floor); }

@media (width < 58rem) {
  .workbench {
    grid-template: "presets" "gauges" "chart" "tools" / minmax(0, 1fr);
    margin: 1.5rem -0.6rem 0;
    padding: 0.8rem;
    --chart-height: 21rem;
  }
}
