form { display: grid; grid-template-columns: minmax(0, 1fr) auto; gap: 0.4rem; }
form > input { background: var(--sheet); }
small { color: var(--alarm); }
.rival { font-size: inherit; overflow-wrap: anywhere; white-space: normal; }
