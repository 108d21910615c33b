#board { cursor: copy; user-select: none; }

.post { position: absolute; top: 0; width: 3px; background: var(--gold); translate: -50% 0; pointer-events: none; }
.post.floor { top: auto; bottom: 0; background: repeating-linear-gradient(to top, var(--floor) 0 6px, transparent 6px 9px); }

/* The handle is larger than its knob, to be easy to catch. */
.handle { position: absolute; display: grid; place-content: center; width: 2.25rem; height: 2.75rem; translate: -50% -50%; cursor: grab; touch-action: none; outline: none; }
#board:has(.held) .handle { cursor: grabbing; }
.handle:is(.pointed-at, :focus, .held) { z-index: 1; }

.handle::before {
  content: "";
  width: 1.3rem;
  aspect-ratio: 1;
  border: 4px solid var(--gold);
  border-radius: 50%;
  box-sizing: border-box;
  background: var(--sheet);
  box-shadow: 0 1px 4px rgb(0 0 0 / 0.3);
  transition: scale 0.12s;
}

.handle.floor::before { width: 1.1rem; border-color: var(--floor); border-radius: 2px; }

.handle:is(.pointed-at, .held)::before { scale: 1.25; }
.handle:focus-visible::before { outline: 2px solid var(--ink); outline-offset: 2px; }
