.help { width: 36rem; gap: 0.6rem; border-top: 8px solid var(--cover); background: var(--sheet); }
header { display: flex; justify-content: space-between; align-items: center; }
p { color: var(--ink); }
.facts { margin-bottom: 0.5rem; }
