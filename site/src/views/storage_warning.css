.storage-warning {
  position: fixed;
  inset: auto 1rem 1rem;
  z-index: 6;
  display: flex;
  gap: 0.9rem;
  align-items: center;
  width: fit-content;
  margin: 0 auto;
  padding: 0.6rem 0.9rem;
  border-radius: var(--radius);
  background: var(--ink);
  color: var(--sheet);
}

button { flex: none; }
