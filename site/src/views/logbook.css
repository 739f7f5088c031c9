.logbook {
  container-type: inline-size;
  display: grid;
  grid-template-columns: minmax(0, 1fr);
  gap: 0.6rem;
  margin-top: 0.5rem;
  outline: none;
}

header { display: flex; justify-content: space-between; align-items: center; }
.entries :global(td:not(.date)) { white-space: normal; }
.remove { display: flex; margin-top: 0.2rem; padding-inline: 0.35rem; }

/* The longest names mustn't push the buttons out of a narrow column. */
@container (width < 23rem) {
  .entries :global(:is(th, td)) { padding-inline: 0.2rem; font-size: 0.75rem; }
}

@container (width < 20rem) {
  .entries :global(td:not(.date)) { overflow-wrap: anywhere; }
}

form { display: grid; grid-template-columns: repeat(2, minmax(0, 1fr)); gap: 0.4rem; }
form > button { grid-column: 1 / -1; justify-self: start; }
select { background-color: var(--sheet); }
