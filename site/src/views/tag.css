.tag {
  display: inline-block;
  flex: none;
  min-width: 1.6rem;
  padding: 0 0.2rem;
  border: 1px solid var(--ink);
  border-radius: 1rem;
  background: var(--sheet);
  color: var(--ink);
  font: 700 0.72rem / 1.05rem var(--font-sans);
  text-align: center;
}

.kind-repeater, .kind-observatory {
  border-radius: 2px;
  background: var(--ink);
  color: var(--sheet);
}

.silent { border: 1px dashed var(--alarm); background: var(--sheet); color: var(--alarm); }
