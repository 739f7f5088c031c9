/* The drawing shrinks to leave room for the profile, and for the `--rest` of its column. */
.frame {
  --smallest: 36rem;
  --rest: 16.5rem;
  --profile: min(11rem, 100cqw * 132 / 720);
  max-width: max(var(--smallest), (100dvh - var(--rest) - var(--profile)) * 1000 / 770);
  margin-inline: auto;
}

svg { display: block; width: 100%; user-select: none; }
.legend text { fill: var(--ink); font: italic 18px var(--font-serif); }
.legend .letter { font: 700 16px var(--font-sans); }

.link { fill: none; stroke: var(--radio); stroke-linecap: round; }
.traced { filter: drop-shadow(0 0 2px var(--cover)) drop-shadow(0 0 2px var(--cover)); }
.rival-link { stroke: var(--rival); stroke-dasharray: 16 5 3 5; stroke-width: 3.5; }

.sight-line {
  stroke: var(--clear);
  stroke-dasharray: 0.1 9;
  stroke-linecap: round;
  stroke-width: 5;
}

.sight-line.loose { stroke: var(--ink); }
.sight-line.refused { stroke: var(--alarm); }

.marker { cursor: grab; }
.offer { fill: var(--clear); fill-opacity: 0.3; stroke: var(--clear); stroke-width: 3; }
/* A ring or a cross may overlap a neighbor, and mustn't take its clicks. */
.halo, .offer, .cross { pointer-events: none; }
.halo { fill: var(--cover); opacity: 0.75; }
.mast { fill: none; stroke: var(--ink); stroke-width: 1.5; stroke-linejoin: round; }
.hut { fill: var(--sheet); }
.plate { fill: var(--sheet); stroke: var(--ink); stroke-width: 1.6; }
.marker text { fill: var(--ink); font: 700 15px var(--font-sans); text-anchor: middle; }
.hub .plate { fill: var(--ink); }
.hub text { fill: var(--sheet); }

.link.silent { stroke: var(--alarm); stroke-dasharray: 7 6; stroke-linecap: butt; filter: none; }
.silent .plate { fill: var(--sheet); stroke: var(--alarm); stroke-dasharray: 4 2.5; }
.silent text { fill: var(--alarm); }
.cross { stroke: var(--alarm); stroke-linecap: round; stroke-width: 6; }

@container (width < 30rem) {
  .plate, .marker text { scale: 1.3; }
}

/* On a laptop the flanks are beside the drawing (app.css), whose codes are enlarged as it shrinks. */
@media screen and (width >= 1260px) and (height < 860px) {
  .frame { --smallest: 27rem; --rest: 12.25rem; }
  .plate { scale: 1.1; }
  .marker text { scale: 1.2; }
}

/* The crew's sheet has the whole volcano, however far she has zoomed in. */
.whole :global(.zoomable-picture) {
  scale: 1 !important;
  translate: 0 0 !important;
  transition: none !important;
}

@media print {
  .frame { max-width: 14cm; }
}
