.envelope {
  display: grid;
  gap: 1.25rem;
  margin-block: 2rem 1.5rem;
  padding: clamp(1rem, 3vw, 1.75rem);
  border: 1px solid var(--rule);
  border-radius: 12px;
  background: var(--sheet);
}

.plan p:last-child { margin: 0.3rem 0 0; font: 1.15rem / 1.45 var(--font-heading); }
#ruling { outline: none; }
.lock { min-height: 3rem; padding-inline: 1.5rem; font-weight: 600; }

.alert { margin-bottom: 1.5rem; }

.freshness { display: flex; flex-wrap: wrap; align-items: center; gap: 0.6rem 1.5rem; color: var(--muted-foreground); font-size: 0.9rem; }
.freshness p { flex: 1 1 20rem; margin: 0; }
.freshness.stale button { background: var(--sheet); }
.freshness.stale { padding: 0.8rem 1rem; border-radius: var(--radius); background: color-mix(in srgb, var(--gold) 12%, transparent); color: var(--ink); }
