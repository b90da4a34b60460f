.shark {
  fill: none;
  stroke: var(--ink);
  stroke-width: 5;
  stroke-linecap: round;
  stroke-linejoin: round;
}

.skin { fill: #7196b0 }
.fin { fill: #577c98 }
.belly { fill: #e4edf0; stroke: none }
.ermine, .white { fill: white }
.spots { stroke-width: 7 }
.pupil { fill: var(--ink); stroke: none }
.gum { fill: #ee8f96 }
.maw { fill: #b23a50 }
.ring { fill: #2c0618; fill-opacity: .36; stroke: none }
.fang { fill: #c79a9c; stroke-width: 3 }
.gold { fill: var(--gold) }
.jewels { stroke: #c22f45; stroke-width: 14 }

.crown { transform-origin: 400px 330px; transition: rotate 1s }
[data-mood=worried] .crown { rotate: 10deg }
[data-mood=ruined] .crown { rotate: -16deg }

.sand { fill: var(--sand) }
.kelp { fill: none; stroke: #2b8a6e; stroke-width: 14; stroke-linecap: round }

.bubbles circle {
  fill: #fff1;
  stroke: #fff4;
  stroke-width: 1.5;
  animation: rise 17s linear infinite;
}

@keyframes rise { to { translate: 24px -860px } }
