.masthead {
  display: flex;
  flex-wrap: wrap;
  gap: 0.5rem 1.5rem;
  align-items: center;
  padding: 0.5rem 1rem;
  border-bottom: 2px solid #22201b;
  background: var(--cover);
  color: #22201b;
}

hgroup { display: flex; flex: 1 1 auto; flex-wrap: wrap; gap: 0 1rem; align-items: baseline; }
h1 { font-size: 1.65rem; }
hgroup p { margin: 0; color: inherit; font: italic 0.95rem var(--font-serif); }

.tools { display: flex; gap: 0.4rem; }
.tools button { border-color: currentColor; background: none; box-shadow: none; color: inherit; }
.tools button:hover:enabled { background: #fff6; }

.plates {
  container-type: inline-size;
  display: flex;
  flex-direction: column;
  gap: 0.6rem;
  padding: 0.7rem 1rem;
  background: var(--sheet);
}

/* On a small screen the drawing comes first, and Undo stays within reach. */
@media screen and (width < 1100px) {
  .masthead { position: sticky; top: 0; z-index: 5; column-gap: 0.5rem; }
  .spread { display: grid; grid-template-columns: minmax(0, 1fr); }
  .plates { grid-area: 1 / 1 / auto / -1; border-bottom: 1px solid var(--ink); }
}

@media screen and (width < 720px) {
  h1 { font-size: 1.25rem; }
  hgroup p, .tools span { display: none; }
  .spread > :global(.outline) { order: 1; border-top: 1px solid var(--ink); }
}

@media screen and (720px <= width < 1100px) {
  .spread { grid-template-columns: repeat(2, minmax(0, 1fr)); }
}

/* A wide screen has three columns, each of which scrolls by itself. */
@media screen and (width >= 1100px) {
  .manual { display: grid; grid-template-rows: auto minmax(0, 1fr); height: 100dvh; }

  .spread {
    display: grid;
    grid-template: minmax(0, 1fr) / clamp(18.5rem, 21vw, 23rem) minmax(0, 1fr) clamp(22rem, 27vw, 30rem);
  }

  .plates { overflow-y: auto; border-inline: 1px solid var(--ink); }
}

/* A laptop is too short to stack both figures and the flanks, so those go beside Fig. 1. */
@media screen and (width >= 1260px) and (height < 860px) {
  .plates { display: grid; grid-template-columns: minmax(0, 1fr) auto; align-content: start; }
  .plates > :global(:is(.banner, .profile-place)) { grid-column: 1 / -1; }
  .plates > :global(.flanks) { grid-template-columns: auto; gap: 0; align-content: space-between; }
}
