.masthead {
  display: flex;
  flex-wrap: wrap;
  gap: 0.5rem 1.5rem;
  align-items: center;
  padding: 0.5rem 1rem;
  border-bottom: 2px solid #22201b;
  background: var(--cover);
  color: #22201b;
}

hgroup { display: flex; flex: 1 1 auto; flex-wrap: wrap; gap: 0 1rem; align-items: baseline; }
h1 { font-size: 1.65rem; }
hgroup p { margin: 0; color: inherit; font: italic 0.95rem var(--font-serif); }

.tools { display: flex; gap: 0.4rem; }
.tools button { border-color: currentColor; background: none; box-shadow: none; color: inherit; }
.tools button:hover:enabled { background: #fff6; }

.plates { container-type: inline-size; display: flex; flex-direction: column; gap: 0.6rem; padding: 0.7rem 1rem; background: var(--sheet); }

/* A wide screen has three columns, each of which scrolls by itself. */
@media screen and (min-width: 1100px) {
  .manual { display: grid; grid-template-rows: auto minmax(0, 1fr); height: 100dvh; }

  main {
    display: grid;
    grid-template: minmax(0, 1fr) / clamp(18.5rem, 21vw, 23rem) minmax(0, 1fr) clamp(22rem, 27vw, 30rem);
  }

  .plates { overflow-y: auto; border-inline: 1px solid var(--ink); }
}
