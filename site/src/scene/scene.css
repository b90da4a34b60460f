/* The sand runs out past the picture's edges, to the sides of the window. */
.scene { display: block; width: 100%; overflow: visible; pointer-events: none }

.nameplate rect { stroke: var(--ink); stroke-width: 3 }
.nameplate text { fill: var(--ink); text-anchor: middle; font-weight: 700 }
.post { font-size: 12px; letter-spacing: .1em; text-transform: uppercase }
.holder { font-family: var(--font-heading); font-size: 18px }
.holder.long { font-size: 14px }

/* A row waits to watch its minister go before it moves up. */
.member {
  pointer-events: auto;
  cursor: pointer;
  outline: none;
  transition: transform .7s .7s cubic-bezier(.3, 1.4, .6, 1);
}

.fallen { transition: transform 1.2s cubic-bezier(.5, -.5, .6, 1), visibility 1.2s }
.dentist { transition: transform .9s ease-in-out }
.swallowed { visibility: hidden }
.growing { animation: grow .6s ease-out backwards }

.halo {
  fill: none;
  stroke: var(--gold);
  stroke-width: 0;
  stroke-linejoin: round;
  transition: stroke-width .25s;
}

.lit .halo { stroke-width: 19 }
.member:is(:hover, :focus-visible) .halo { stroke: #8fdcf5; stroke-width: 22 }
.realization { fill: var(--gold); stroke: var(--ink); stroke-width: 4; stroke-linecap: round }
.realization path { stroke-width: 6 }

@keyframes grow { from { scale: .6 0 } }
