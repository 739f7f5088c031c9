.outline { display: flex; flex-direction: column; min-height: 0; }

header {
  display: flex;
  justify-content: space-between;
  align-items: baseline;
  padding: 0.7rem 1rem 0.4rem;
}

small { color: var(--faint); }
.rows { flex: 1; min-height: 0; padding: 0 0.5rem 0.5rem; }

.site-row {
  position: relative;
  display: flex;
  flex: 1;
  gap: 0.4rem;
  align-items: center;
  min-width: 0;
  height: 28px;
}

.name { flex: 1; overflow: hidden; text-overflow: ellipsis; white-space: nowrap; }
.hub { font-weight: 700; }

/* It's pinned to the code's corner, since a deep row has no width to spare. */
.unturned {
  position: absolute;
  inset: 0 auto auto 1.15rem;
  display: flex;
  padding: 2px;
  border-radius: 50%;
  background: var(--cover);
  color: #22201b;
}

.unturned :global(svg) { width: 0.65rem; height: 0.65rem; stroke-width: 3; }

.load {
  color: var(--faint);
  font-size: 0.75rem;
  font-variant-numeric: tabular-nums;
  text-align: end;
}

.gauge {
  --bar: var(--radio);
  flex: none;
  width: 3rem;
  padding-bottom: 2px;
  background: linear-gradient(to right, var(--bar) var(--fill), var(--rule) 0) bottom / 100% 3px no-repeat;
  color: var(--ink);
}

.out { color: var(--alarm); }
.down { font-weight: 700; text-transform: uppercase; }
.tight { --bar: var(--caution); color: var(--caution); font-weight: 700; }

.rows :global(.tree-row[aria-selected="true"]) { background: var(--highlight); }
