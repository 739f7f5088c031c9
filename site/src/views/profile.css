.profile { --beam: var(--radio); }
.blocked { --beam: var(--alarm); }
.finding { color: var(--beam); }

svg { display: block; width: 100%; max-height: 11rem; }
text { fill: var(--faint); font: 11px var(--font-sans); }
.names text { fill: var(--ink); font-weight: 700; }

.level { stroke: var(--rule); stroke-width: 0.7; }
.section-line { stroke: var(--faint); stroke-width: 0.6; }
.ground { fill: url(#cut-soil); stroke: var(--ink); stroke-linejoin: round; stroke-width: 1.2; }
.obstruction { fill: var(--alarm); opacity: 0.55; }
.crest { fill: none; stroke: var(--alarm); stroke-width: 1.5; }
.beam { stroke: var(--beam); stroke-width: 2; }
.blocked .beam { stroke-dasharray: 6 4; }
.antenna { fill: var(--beam); }

@container (width < 30rem) {
  svg { padding: 0.4rem 0 0.4rem 1.1rem; overflow: visible; }
  text { font-size: 21px; }
  .names text { translate: 0 9px; }
}
