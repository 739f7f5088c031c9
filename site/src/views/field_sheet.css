.steps { margin: 0; padding: 0; border-top: 1px solid var(--ink); outline: none; list-style: none; }

li {
  display: grid;
  grid-template-columns: auto 1fr auto;
  gap: 0.35rem 0.6rem;
  align-items: start;
  margin: 0;
  padding: 0.7rem 0.4rem;
  border-bottom: 1px solid var(--rule);
  break-inside: avoid;
}

li p { margin: 0; font-weight: 700; line-height: 1.3; }
.facts { grid-column: 2 / -1; }
.done { grid-column: 2; justify-self: start; }
.shown { background: var(--highlight); }

.numeral {
  width: 1.8rem;
  border: 2px solid var(--ink);
  border-radius: 50%;
  font: 700 1.05rem / calc(1.8rem - 4px) var(--font-heading);
  text-align: center;
}
