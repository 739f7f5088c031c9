@import "stet/look";

@palette { color: #1c5a96; gray: warm; buttons: ink }

/* By day the page is a printed manual, and by night a blueprint. */
:root {
  --radius: 3px;
  --spacing: 3.5px;
  --font-size: 0.875rem;
  --font-sans: "Helvetica Neue", Helvetica, Arial, "Liberation Sans", sans-serif;
  --font-heading: "Avenir Next Condensed", "Arial Narrow", "Liberation Sans Narrow", "Roboto Condensed", sans-serif;
  --font-serif: Georgia, "Liberation Serif", serif;

  --cover: #f2c230;
  --paper: light-dark(#f3eddd, #111c2b);
  --sheet: light-dark(#fcf9f0, #16263b);
  --ink: light-dark(#22201b, #e9eff7);
  --faint: light-dark(#675f50, #a2b3c8);
  --rule: light-dark(#d6cdb6, #32475f);
  --radio: light-dark(#1c5a96, #79c2ff);
  --alarm: light-dark(#bd2f17, #ff9078);
  --caution: light-dark(#915a00, #f2c230);
  --clear: light-dark(#22703c, #7bdc9b);
  --rival: light-dark(#8b3fb0, #d9a6ff);
  --highlight: light-dark(#f8e39a, #384a52);
}

body { background: var(--paper); color: var(--ink); }
h1, h2, h3 { margin: 0; font-weight: 700; letter-spacing: 0.04em; text-transform: uppercase; }
h2 { font-size: 1.1rem; }
h3 { font-size: 0.95rem; }

figure { margin: 0; }
figcaption { margin: 0; color: var(--ink); font: italic 0.95rem var(--font-serif); }

figcaption b {
  margin-inline-end: 0.5rem;
  font: 700 0.95rem var(--font-heading);
  text-transform: uppercase;
}

.hint { margin: 0; color: var(--faint); font: italic 0.95rem / 1.3 var(--font-serif); }

.facts {
  display: grid;
  grid-template-columns: auto 1fr;
  gap: 0.25rem 0.8rem;
  margin: 0;
  line-height: 1.35;
}

.facts dt { margin: 0; color: var(--faint); font-weight: 400; }
.facts dd { margin: 0; }

button:where(:not(.plain, .ghost, .primary, .danger, .link, [role="tab"], th *, .toast *)) {
  border: 1px solid var(--ink);
  background: var(--sheet);
  color: var(--ink);

  &:hover:enabled { background: var(--highlight); }
}

/* The toasts stack above the storage warning, and don't cover it. */
.storage-warning ~ * .toasts { --toasts-inset: auto 1rem 5.5rem auto; }

.note {
  display: grid;
  gap: 0.4rem;
  justify-items: start;
  padding: 0.7rem 0.8rem;
  border: 1px solid var(--ink);
  outline: none;
  background: var(--sheet);
  box-shadow: 4px 4px 0 var(--cover);
}

.note p { margin: 0; }

/* The data tables are ruled like a printed one's, and are tight enough for a narrow column. */
.ledger { --row-background: transparent; border: 0; background: none; }

.ledger :is(th, td) {
  height: auto;
  padding: 0.3rem 0.3rem;
  border-color: var(--rule);
  background: none;
  font-size: 0.82rem;
}

.ledger thead th { border-color: var(--ink); color: var(--faint); font-size: 0.75rem; }

/* On paper there's the drawing, and then the open tab, which is usually the procedure. */
@media print {
  :root { --paper: white; --sheet: white; color-scheme: light; }
  .manual :is(.on-screen, .outline, .jobs, .flanks, .drawing button) { display: none !important; }
}
