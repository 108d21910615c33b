.useless { --tone: var(--alarm); }
.working { --tone: var(--found); }

.useless path { stroke: var(--rule-strong); opacity: 0.4; }
.useless path.won { stroke: var(--alarm); stroke-width: 1.5; opacity: 0.85; }
.working path { stroke: var(--missed); stroke-width: 1.5; opacity: 0.85; }
.working path.won { stroke: var(--found); stroke-width: 1; opacity: 0.35; }
.win { --dot-size: 6px; }
