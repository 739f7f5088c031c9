.bench { display: flex; flex-direction: column; min-width: 0; min-height: 0; }
.sheet { display: grid; flex: 1; grid-template-columns: minmax(0, 1fr); grid-auto-rows: max-content; gap: 0.75rem; margin: 0; padding: 0.9rem 1rem; overflow-y: auto; }
