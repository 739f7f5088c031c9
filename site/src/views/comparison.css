header { display: flex; gap: 0.4rem; align-items: center; margin-top: 0.5rem; }
h3 { flex: 1; overflow-wrap: anywhere; }
.hint { overflow-wrap: anywhere; }
.changes { margin: 0; padding-inline-start: 1.1rem; line-height: 1.35; }
