.schedule { margin-top: 1.5rem; }
.schedule > button { margin-bottom: 0.6rem; }
.schedule .note { margin-top: 0.6rem; }
input { width: 4.5rem; background: var(--sheet); text-align: right; }

/* Between a phone's cards and a wide window, the columns fit only if their headings wrap. */
@media (width < 72rem) {
  .schedule :global(th), .schedule :global(th *) { white-space: normal; }
  .schedule :global(:is(th, td)) { padding-inline-end: 0; }
  input { width: 3.6rem; padding-inline: 0.4rem; }
}
