.staff { display: flex; flex-wrap: wrap; overflow: hidden; direction: ltr }

svg { flex: none; overflow: visible }
path, line, ellipse { fill: none; stroke: currentColor; stroke-width: 1.3 }
ellipse, circle, .flag { fill: currentColor }
.flag { stroke-width: 0.4 }
.hollow { fill: none; stroke-width: 1.8 }
.clef { stroke-width: 2.2; stroke-linecap: round; stroke-linejoin: round }

.lines {
  stroke: light-dark(#b9aea2, #5c534d);
  stroke-width: 1;
  vector-effect: non-scaling-stroke;
  shape-rendering: crispEdges;
}

.ink-matched { color: var(--matched) }
.ink-slipped { color: var(--slipped) }
.ink-unreached { color: var(--muted-foreground) }
.sounding { color: var(--primary-text); filter: drop-shadow(0 0 4px currentColor) }

@media (max-width: 40rem) { svg { zoom: 0.7 } }
@media (min-width: 60rem) { .large svg { zoom: 1.5 } }
