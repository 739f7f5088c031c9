.flanks {
  display: grid;
  grid-template-columns: repeat(3, 1fr);
  gap: 0.5rem;
  margin: 0;
  padding: 0;
  list-style: none;
}

@container (min-width: 33rem) {
  .flanks { grid-template-columns: repeat(6, auto); }
}

li { --tone: var(--clear); margin: 0; padding-top: 0.25rem; border-top: 3px solid var(--tone); }
.watch-thin { --tone: var(--caution); }
.watch-unwatched { --tone: var(--alarm); }

h3 { font-size: 0.85rem; line-height: 1.2; }
p { margin: 0; }
.watch { color: var(--tone); font-size: 0.78rem; font-weight: 700; }
.tags { display: flex; gap: 2px; }
.tags :global(.tag) { min-width: 1.4rem; padding: 0 0.1rem; }
