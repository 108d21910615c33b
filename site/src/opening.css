.opening { display: grid; grid-template-rows: auto 1fr; min-height: min(100svh, 60rem); overflow: hidden; background: #0c1d38; color: var(--ink); color-scheme: dark; }
.words, figcaption { width: 100%; max-width: 74rem; margin-inline: auto; padding-inline: clamp(1rem, 4vw, 2.5rem); }
.words { position: relative; z-index: 1; padding-top: clamp(2.5rem, 9svh, 6rem); }

.kicker { color: #a9b7cf; }
h1 { margin: 0.6rem 0 1rem; font-size: clamp(3rem, 8.2vw, 6.4rem); line-height: 0.98; letter-spacing: -0.02em; }
h1 em { color: var(--gold); }
.standfirst { max-width: 38rem; margin: 0; font: clamp(1.15rem, 2.2vw, 1.45rem) / 1.4 var(--font-heading); }

nav { display: flex; flex-wrap: wrap; align-items: center; gap: 0.8rem 1.4rem; margin-top: 1.6rem; font-size: 0.95rem; }
nav a { color: inherit; }
.start { padding: 0.7rem 1.2rem; border-radius: var(--radius); background: var(--gold); color: #0c1d38; font-weight: 600; text-decoration: none; }

figure { position: relative; display: grid; align-items: end; min-height: 19rem; margin: 0; }
figcaption { position: relative; padding-bottom: 1.2rem; color: var(--ink); font-size: 0.95rem; }
figcaption b { color: var(--alarm); }

/* The top of the scale is empty, so it tucks in behind the words. */
.picture { position: absolute; inset: -38% 0 3rem; --rule-strong: #7f93b5; }
.threshold { position: absolute; inset-inline: 0; border-top: 1.5px dashed var(--gold); }

@media (prefers-reduced-motion: no-preference) {
  .picture { animation: unroll 3s ease-out; }
}

@keyframes unroll {
  from { clip-path: inset(0 100% 0 0); }
  to { clip-path: inset(0); }
}

@media (width < 36rem) {
  nav a:not(.start) { font-size: 0.85rem; }
  .start { flex-basis: 100%; text-align: center; }
  .picture { inset: -30% 0 4rem; }
}
