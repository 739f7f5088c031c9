header { display: flex; gap: 0.5rem; justify-content: space-between; align-items: start; }
h2 { display: flex; gap: 0.4rem; align-items: center; }
hgroup p { margin: 0; color: var(--faint); }

.choices {
  margin: 0;
  padding: 0;
  border-top: 1px solid var(--ink);
  outline: none;
  list-style: none;
}

li {
  display: flex;
  gap: 0.4rem;
  align-items: center;
  margin: 0;
  padding-inline: 0.4rem;
  border-bottom: 1px solid var(--rule);
}

li:hover { background: var(--sheet); }
li.sighted { background: var(--highlight); }

.plain {
  display: flex;
  flex: 1;
  gap: 0.5rem;
  justify-content: start;
  align-items: center;
  padding-block: 0.35rem;
  color: var(--faint);
  line-height: 1.3;
  text-align: start;
}

.plain :global(.tag) { width: 2.2rem; }
b { color: var(--ink); }
small { display: block; color: var(--clear); }
.refused { color: var(--alarm); }
.current { color: var(--radio); font-weight: 700; }
small.unturned { color: var(--caution); font-weight: 700; }

.pointing { margin: 0; color: var(--ink); }
.pointing.unturned { padding-inline-start: 0.5rem; border-inline-start: 3px solid var(--caution); }
