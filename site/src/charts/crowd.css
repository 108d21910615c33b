.useless { --tone: var(--alarm); }
.working { --tone: var(--found); }

.useless path { stroke: var(--rule-strong); stroke-opacity: 0.4; }
.useless path.won { stroke: var(--alarm); stroke-width: 1.5; stroke-opacity: 0.85; }
.working path { stroke: var(--missed); stroke-width: 1.5; stroke-opacity: 0.85; }
.working path.won { stroke: var(--found); stroke-width: 1; stroke-opacity: 0.35; }
.win { --dot-size: 6px; }
