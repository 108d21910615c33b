.schedule { margin-top: 1.5rem; }
.schedule > button { margin-bottom: 0.6rem; }
.schedule .note { margin-top: 0.6rem; }
input { width: 4.5rem; background: var(--sheet); text-align: right; }
