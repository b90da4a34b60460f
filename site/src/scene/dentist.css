.wrasse {
  fill: none;
  stroke: var(--ink);
  stroke-width: 3.5;
  stroke-linecap: round;
  stroke-linejoin: round;
}

.body { fill: #3fb2f5 }
.tail { fill: #8fdcf5 }
.smock { fill: #fff3b8; stroke: none }
.stripe { fill: var(--ink); stroke: none }
.white { fill: white }
.pupil { stroke-width: 8 }
.badge { stroke: #1c9a6b }
.floss { stroke: #b8ffe0 }
.gold { fill: var(--gold) }
.mirror { fill: #e4edf0 }
.film { fill: #10304a; stroke: #e4edf0 }
.ghost-tooth { fill: #bfe9ff; stroke: none }
.portrait { display: block; flex: none; width: 4.6rem; height: auto }
