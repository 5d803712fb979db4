.chart {
  display: grid;
  gap: 0.5rem;
  margin: 0 0.25rem 1.2rem 2.2rem;
  cursor: grab;
  user-select: none;
  touch-action: pan-y;

  &.marking { cursor: crosshair }
}

.pane { display: block; width: 100%; overflow: visible; font-size: 11.5px; font-variant-numeric: tabular-nums }

/* The two panes share what's left of the window once the slider below them is in view. Their
   margins leave room for a hypothetical storm's label. */
#levels { height: clamp(10rem, (100vh - 33rem) * 0.66, 24rem); margin-top: 1.1rem }
#remainders { height: clamp(5.5rem, (100vh - 33rem) * 0.32, 11rem); margin-top: 1rem }

.pane {
  text { fill: var(--muted-foreground) }
  .title, .pair text, text.hypothetical { paint-order: stroke; stroke: var(--card); stroke-width: 3px; stroke-linejoin: round }
  .title { font-weight: 600 }

  .grid line { stroke: var(--border); opacity: 0.7 }
  .grid .zero { stroke: var(--muted-foreground) }
  .level { text-anchor: end; dominant-baseline: middle }
  .time { text-anchor: middle }

  .stretched { overflow: hidden }
  path { fill: none; stroke-linejoin: round; stroke-linecap: round; vector-effect: non-scaling-stroke }
  .tide { stroke: var(--tide); stroke-width: 1.25 }
  .observed { stroke: var(--observed); stroke-width: 2 }
  .remainder { stroke: var(--surge); stroke-width: 1.5 }
  .remainder-area { fill: var(--surge); opacity: 0.25 }

  path.hypothetical { stroke: var(--hypothetical); stroke-width: 2; stroke-dasharray: 5 4 }
  circle.hypothetical { fill: var(--hypothetical) }
  text.hypothetical { fill: var(--hypothetical); font-size: min(13px, 3.2vw); font-weight: 700; transform-box: fill-box }
  .reach { stroke: var(--hypothetical); stroke-width: 1.5 }
  .reach-area { fill: var(--hypothetical); opacity: 0.12 }
  .actual { fill: var(--observed) }
  .handle { fill: transparent; cursor: ew-resize }

  .crosshair { stroke: var(--foreground); opacity: 0.35 }
  .mark { fill: var(--surge); fill-opacity: 0.07 }
  .mark.chosen { fill-opacity: 0.11 }
  .draft { fill: var(--surge); fill-opacity: 0.2; stroke: var(--surge) }
  .gap { fill: var(--muted-foreground); fill-opacity: 0.22 }
}

.pair {
  line { stroke: var(--surge); stroke-width: 1.5 }
  .tide-crest { fill: var(--card); stroke: var(--tide); stroke-width: 1.5 }
  .crest { fill: var(--observed) }
  text { text-anchor: middle }
  &.stormy text { fill: var(--surge); font-size: 13px; font-weight: 700 }
}

#means {
  width: calc(100% - 3.2rem);
  height: 8.5rem;
  margin: 1.8rem 1rem 1.2rem 2.2rem;

  .mean { fill: var(--observed) }
  .figure { fill: var(--observed); font-weight: 700; text-anchor: middle }
}

.overview {
  margin-inline-start: 0.25rem;
  cursor: pointer;

  .pane { height: 3.6rem }
  .outline { stroke: var(--surge); stroke-width: 1; opacity: 0.6 }
  .window { fill: var(--observed); fill-opacity: 0.15; stroke: var(--observed); stroke-width: 1.5 }
  .storm { fill: var(--surge) }
  .storm.chosen { stroke: var(--observed); stroke-width: 5; paint-order: stroke }
  .place { fill: var(--surge); font-weight: 700 }
}

.key {
  display: flex;
  flex-wrap: wrap;
  gap: 0.1rem 0.8rem;
  margin: 0;
  padding: 0;
  list-style: none;
  font-size: 0.82rem;
  font-variant-numeric: tabular-nums;

  li { display: flex; align-items: center; gap: 0.35rem; margin: 0; white-space: nowrap }
  li::before { content: ""; width: 1rem; height: 0.7rem; border-radius: 2px }
  b { min-width: 2.4em }
  .observed::before { height: 3px; background: var(--observed) }
  .tide::before { height: 2px; background: var(--tide) }
  .remainder::before { height: 3px; background: var(--surge) }
  .mark::before { background: var(--surge); opacity: 0.2 }
  .gap::before { background: var(--muted-foreground); opacity: 0.3 }
  .when::before { display: none }
}

.card > .key.hint {
  color: var(--surge);
  font-size: 0.82rem;
  font-weight: 600;
}
