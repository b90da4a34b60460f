.figure, .gear {
  fill: none;
  stroke: var(--ink);
  stroke-width: 2.6;
  stroke-linecap: round;
  stroke-linejoin: round;
}

.figure { --enamel: #fffaea }
.gilded { --enamel: #ffd34e }
.enamel { fill: var(--enamel); stroke-width: 4 }
.lids { fill: var(--enamel) }
.shade { fill: #8a6a2a; opacity: .17; stroke: none }
.white { fill: white }
.pupils { stroke-width: 9 }
.pupils.small { stroke-width: 5.5 }
.sweat { fill: #8fdcf5; stroke-width: 2 }

.hair { fill: #4a2f22; stroke-width: 1.5 }
.hair.gray { fill: #aeb4ba; stroke-width: 2 }
.spectacles { stroke: #9c5a1e }
.rouge { stroke: #f29a9a; stroke-width: 13 }
.cap { fill: #ffb400; stroke-width: 4 }
.jewels { stroke: #c22f45; stroke-width: 11 }
.hat { fill: #f08fb4 }

.quill { fill: #ff8a3c }
.carbon { fill: #4667d8 }
.carbon.top { fill: #b9cbff }
.writing { stroke: #27409c; stroke-width: 2 }
.shades { fill: var(--ink) }
.medal circle { fill: var(--gold) }
.medal path { fill: #8a5a00; stroke: none }

.portrait { display: block; flex: none; width: var(--portrait, 3.2rem); height: auto }
.emblem { flex: none; width: 1.9rem; height: 1.9rem; border-radius: 50%; background: white }
