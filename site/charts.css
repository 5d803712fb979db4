.chart { display: grid; gap: 0.5rem; margin: 0 0.25rem 1.4rem 2.2rem; user-select: none }

.pane { display: block; width: 100%; overflow: visible; font-size: 11.5px; font-variant-numeric: tabular-nums }
#levels { height: clamp(12rem, 27vh, 20rem) }
#remainders { height: clamp(6rem, 13vh, 10rem) }

.pane {
  text { fill: var(--muted-foreground) }
  .title, .pair text { paint-order: stroke; stroke: var(--card); stroke-width: 3px; stroke-linejoin: round }
  .title { font-weight: 600 }

  .grid line { stroke: var(--border); opacity: 0.7 }
  .grid .zero { stroke: var(--muted-foreground) }
  .level { text-anchor: end; dominant-baseline: middle }
  .time { text-anchor: middle }

  .stretched { overflow: hidden }
  path { fill: none; stroke-linejoin: round; stroke-linecap: round; vector-effect: non-scaling-stroke }
  .tide { stroke: var(--tide); stroke-width: 1.25 }
  .observed { stroke: var(--observed); stroke-width: 2 }
  .remainder { stroke: var(--surge); stroke-width: 1.5 }
  .remainder-area { fill: var(--surge); opacity: 0.25 }

  .mark { fill: var(--surge); fill-opacity: 0.07 }
  .mark.chosen { fill-opacity: 0.11 }
  .gap { fill: var(--muted-foreground); fill-opacity: 0.22 }
}

.pair {
  line { stroke: var(--surge); stroke-width: 1.5 }
  .tide-crest { fill: var(--card); stroke: var(--tide); stroke-width: 1.5 }
  .crest { fill: var(--observed) }
  text { text-anchor: middle }
  &.stormy text { fill: var(--surge); font-size: 13px; font-weight: 700 }
}
