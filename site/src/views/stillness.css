/* The drawing would move under the hand. Pressing a marker changes what the banner, Fig. 2 and the
   Site tab say. So until it's let go, nothing may push the drawing, change how far it can be
   scrolled, or make a scroll bar come or go. */
.held, .held :global([data-steady="column"]) { overflow-anchor: none; }
.held { height: var(--main-height); grid-auto-rows: max-content; overflow-y: clip; }
.held :global([data-steady="banner"]) { height: var(--banner-height); overflow: clip; }

/* Here the drawing's column scrolls by itself. Always leaving room for its scroll bar would be
   simpler, but makes the drawing's codes too small on a laptop. */
@media screen and (width >= 1100px) {
  .held :global([data-steady="column"]) { overflow-y: hidden; }
  .held.barred :global([data-steady="column"]) { overflow-y: scroll; }
  .held :global([data-steady="profile"]) { flex: none; min-height: var(--profile-height); }
}

/* Here the outline is below the drawing, and has no column of its own to scroll. */
@media screen and (width < 1100px) {
  /* The page would jump to the outline, since the tree scrolls to its current row whenever that
     changes or moves. A row whose margins reach past both ends of the page is always in view, so
     it scrolls nothing. */
  main:not(.following-row) :global(.tree-row) { scroll-margin-block: 100000px; }

  /* The page would scroll to keep the outline in place when a part above it changes its height.
     That's only right while she's working in the outline. */
  main:not(.outline-in-use) :global(.outline) { overflow-anchor: none; }
}

/* The page would scroll to keep one of the ranking's rows in place, as a move sorts them again. */
main :global(.ranking) { overflow-anchor: none; }
