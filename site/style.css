@import "stet/look";

@palette { color: #12315e; gray: warm }

:root {
  --font-heading: "Iowan Old Style", "Palatino Linotype", Palatino, Georgia, "Liberation Serif", serif;
  --radius: 6px;

  --paper: light-dark(#faf7f0, #12161d);
  --sheet: light-dark(#fffefb, #1a202a);
  --ink: light-dark(#14233c, #e9e6dd);
  --rule: light-dark(#e9e3d5, #262e3b);
  --rule-strong: light-dark(#b3ab99, #566175);
  --quiet: light-dark(#d5cebe, #39434f);

  /* Stet's tables and buttons take their colors from these. */
  --background: var(--paper);
  --secondary: var(--rule);
  --border: var(--rule);

  /* Each of these means one thing, all the way down the page. */
  --gold: light-dark(#8f6100, #e9b94e); /* A threshold. */
  --floor: light-dark(#2769b8, #72aef5); /* A floor, and the studies and time that it cuts short. */
  --alarm: light-dark(#c5371c, #ff8062); /* A useless pill that won. */
  --found: light-dark(#0b7570, #4fd0c2); /* A working pill that won. */
  --missed: light-dark(#7347a8, #c2a2f2); /* A working pill that didn't. */
}

body { background: var(--paper); color: var(--ink); }
main { max-width: 74rem; margin-inline: auto; padding: 0 clamp(1rem, 4vw, 2.5rem); }
h1, h2, h3 { font-family: var(--font-heading); font-weight: 600; }

.chapter { padding-top: clamp(3rem, 8vw, 5.5rem); }
.prose { max-width: 41rem; margin-inline: auto; }
.prose h2 { margin: 0.3rem 0 1.2rem; font-size: clamp(1.9rem, 4.5vw, 2.8rem); line-height: 1.1; }
.prose p:not(.kicker) { margin: 0 0 1em; font: 1.22rem / 1.55 var(--font-heading); }

.kicker {
  margin: 0;
  color: var(--muted-foreground);
  font-size: 0.78rem;
  font-weight: 600;
  letter-spacing: 0.1em;
  text-transform: uppercase;
}

.note { margin: 0; color: var(--muted-foreground); font-size: 0.85rem; line-height: 1.45; }

/* A key is a word with a swatch of its outcome's color. */
.false-alarm { --tone: var(--alarm); }
.dropped { --tone: var(--rule-strong); }
.found { --tone: var(--found); }
.missed { --tone: var(--missed); }
.given-up { --tone: var(--floor); }
.key::before { content: ""; display: inline-block; width: 0.7em; height: 0.7em; margin-right: 0.4em; border-radius: 2px; background: var(--tone); }
