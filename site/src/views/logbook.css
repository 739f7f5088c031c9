.logbook {
  display: grid;
  grid-template-columns: minmax(0, 1fr);
  gap: 0.6rem;
  margin-top: 0.5rem;
  outline: none;
}

header { display: flex; justify-content: space-between; align-items: center; }
.entries :global(td:not(.date)) { white-space: normal; }
