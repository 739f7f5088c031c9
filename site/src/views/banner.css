.banner {
  display: flex;
  flex: none;
  gap: 0.9rem;
  align-items: center;
  min-height: 4.15rem;
  padding-bottom: 0.5rem;
  border-bottom: 1px solid var(--ink);
}

p { margin: 0; }
button { flex: none; }
.summary { flex: 1; line-height: 1.35; }
.summary b { display: block; }
.figure { flex: none; width: 4rem; color: var(--faint); font-size: 0.75rem; line-height: 1; }
.figure b { display: block; color: var(--ink); font: 700 1.8rem / 1 var(--font-heading); }
.alarmed b { color: var(--alarm); }

@container (width < 30rem) {
  .banner { flex-wrap: wrap; gap: 0.4rem; justify-content: space-between; }
  .summary { flex-basis: 100%; order: 1; }
}
