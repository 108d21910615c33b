.outcomes { display: grid; grid-template-columns: repeat(auto-fit, minmax(min(24rem, 100%), 1fr)); gap: 1.5rem 2.5rem; margin-top: 2rem; }
h3 { margin: 0; font-size: 1.2rem; }
ul { display: flex; flex-wrap: wrap; gap: 0 1.1rem; margin: 0; padding: 0; font-size: 0.85rem; list-style: none; }
li { margin: 0; }

.shares { display: flex; height: 1.4rem; margin-block: 0.5rem; overflow: hidden; border-radius: 3px; }
.shares span { background: var(--tone); transition: flex-grow 0.15s; }

.split-useless { --won: var(--alarm); --lost: var(--quiet); }
.split-working { --won: var(--found); --lost: var(--missed); }
.early { --tone: var(--won); }
.final { --tone: color-mix(in srgb, var(--won) 50%, var(--paper)); }
.lost { --tone: var(--lost); }

/* The stripes set it apart from the missed effects beside it, for an eye that confuses their colors. */
.given-up { --tone: repeating-linear-gradient(135deg, var(--floor) 0 4px, color-mix(in srgb, var(--floor) 60%, var(--paper)) 4px 6px); }

.note { grid-column: 1 / -1; margin-top: -0.8rem; }
