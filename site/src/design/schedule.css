.schedule { margin-top: 1.5rem; }
.schedule .note { margin-top: 0.6rem; }
input { width: 4.5rem; background: var(--sheet); text-align: right; }
