.leaders { position: absolute; inset: 0; pointer-events: none; }
.leaders span { position: absolute; width: 1px; background: var(--gold); translate: -50% 0; transform-origin: top; }
.leaders .floor { background: var(--floor); }

.label {
  position: absolute;
  top: 50%;
  left: 50%;
  display: grid;
  place-content: center;
  border-radius: 4px;
  background: color-mix(in srgb, var(--sheet) 88%, transparent);
  color: var(--ink);
  line-height: 1.15;
  text-align: center;
  white-space: nowrap;
  pointer-events: none;
}

.label.floor { color: var(--floor); box-shadow: inset 0 0 0 1px var(--floor); }
