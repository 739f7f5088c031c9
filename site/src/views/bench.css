.bench { display: flex; flex-direction: column; min-width: 0; min-height: 0; }

.job {
  display: grid;
  flex: 1;
  grid-template-columns: minmax(0, 1fr);
  grid-auto-rows: max-content;
  gap: 0.75rem;
  margin: 0;
  padding: 0.9rem 1rem;
  overflow-y: auto;
}

.jobs { flex: none; gap: 0; margin: 0; padding: 0; border-bottom: 1px solid var(--ink); }

.jobs :global([role="tab"]) {
  flex: 1 1 auto;
  padding: 0.7rem 0.4rem;
  border-radius: 0;
  font: 700 0.9rem var(--font-heading);
  letter-spacing: 0.03em;
  text-transform: uppercase;
}

.jobs :global([role="tab"][aria-selected="true"]) { background: var(--ink); color: var(--sheet); }
