path { fill: none; stroke: var(--ink); stroke-linecap: round; stroke-linejoin: round; }

.block { fill: light-dark(#f5edd8, #1a2e47); stroke-width: 1.8; }
.side { fill: url(#cut-rock); }
.section-line { stroke-width: 0.7; }
.ice { stroke: light-dark(#dbeef6, #35587c); stroke-width: 4.6; }
.contours { stroke: light-dark(#a8946c, #587799); stroke-width: 0.7; }
.hachures { stroke: light-dark(#595040, #86a0bd); stroke-width: 0.55; }

.trees {
  fill: light-dark(#dfe3c3, #1f3c4c);
  stroke: light-dark(#788256, #548089);
  stroke-width: 0.7;
}

.skylines { stroke-width: 1.6; }
.borders { stroke-width: 1; stroke-dasharray: 14 4 2 4; }
.plume path { fill: var(--sheet); stroke-width: 1.1; }

.flank { color: var(--faint); }
.flank path { stroke: currentColor; stroke-width: 1.3; opacity: 0; transition: opacity 0.3s; }
.flank text { fill: currentColor; font: 700 25px var(--font-heading); text-anchor: middle; }
.watch-thin { color: var(--caution); }
.watch-thin path { stroke: light-dark(#dba200, #a88620); opacity: 0.7; }
.watch-unwatched { color: var(--alarm); }
.watch-unwatched path { opacity: 0.5; }
