/* The margins are those of the chart's plot. */
.floor-buttons { position: relative; height: 1.9rem; margin: 0 0.9rem 0 1.6rem; }

button {
  position: absolute;
  width: 1.5rem;
  height: 1.5rem;
  min-width: 0;
  min-height: 0;
  padding: 0;
  border: 1px solid var(--floor);
  border-radius: 4px;
  background: var(--sheet);
  color: var(--floor);
  translate: -50% 0;
}

button :global(svg) { margin: 0; }
button.has-floor { background: var(--floor); color: var(--sheet); }
