.logbook {
  display: grid;
  grid-template-columns: minmax(0, 1fr);
  gap: 0.6rem;
  margin-top: 0.5rem;
  outline: none;
}

header { display: flex; justify-content: space-between; align-items: center; }
.entries :global(td:not(.date)) { white-space: normal; }

form { display: grid; grid-template-columns: repeat(2, minmax(0, 1fr)); gap: 0.4rem; }
form > button { grid-column: 1 / -1; justify-self: start; }
select { background-color: var(--sheet); }
