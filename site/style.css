@import "stet/look";
@import "./charts.css";

@palette { color: #14608c; gray: cool }

:root {
  --font-size: 15px;
  --font-heading: "Iowan Old Style", "Palatino Linotype", Charter, Georgia, serif;

  /* Each kind of figure keeps its color in every chart. */
  --observed: light-dark(#0f5a8a, #6cc0f5);
  --tide: light-dark(#5f8f91, #7fa9a8);
  --surge: light-dark(#b8540a, #f5a454);
  --hypothetical: light-dark(#8a2fc2, #d6a2ff);
  --paper: light-dark(#edf2f5, #0a1118);
}

:root, body { background: var(--paper) }

.page { max-width: 100rem; margin-inline: auto; padding: 0 1.25rem 2rem }

.masthead {
  display: flex;
  flex-wrap: wrap;
  align-items: center;
  gap: 0.5rem 0.75rem;
  padding-block: 0.85rem;

  > svg { width: 2.25rem; height: 2.25rem; color: var(--observed) }
  hgroup { flex: 1 1 16rem; min-width: 0 }
  h1 { font-size: 1.4rem; line-height: 1.2 }
  p { margin: 0; font-size: 0.87rem; overflow-wrap: anywhere }
}

main { display: grid; grid-template-columns: minmax(0, 1fr); gap: 1rem; padding: 0 }

@media (width >= 68rem) {
  main { grid-template-columns: minmax(0, 1fr) 29rem }

  /* The ranking is as tall as the two cards beside it, and only its table gives way to fit. */
  .ranking { grid-area: 1 / 2 / span 2; contain: size }
  .ranking > :not(:has(table)) { flex-shrink: 0 }
}

.card {
  display: flex;
  flex-direction: column;
  gap: 0.5rem;
  min-width: 0;
  padding: 0.85rem 1rem;

  > header { display: flex; flex-wrap: wrap; align-items: center; gap: 0.5rem; margin: 0 }
  .badge { font-family: var(--font-sans); vertical-align: 0.1em }
  h2 { margin: 0; margin-inline-end: auto; font: 700 1.15rem / 1.3 var(--font-heading) }
  > p { margin: 0; font-size: 0.87rem }
}

.ranking {
  .row-link { white-space: nowrap }
  .borrowed { display: flex; width: fit-content }
  td strong { color: var(--surge) }
  .place { display: inline-block; min-width: 2.3em; text-align: start; color: var(--muted-foreground) }
}

.card :is(th, td) { height: 2.3rem; padding: 0.2rem 0.4rem }

/* This height cuts a row in half, which shows that there are more below. */
.card .short { max-height: 24.2rem }

.high-waters {
  td:first-child { text-align: start }
  th:first-child, th:first-child * { flex-direction: row; justify-content: start; text-align: start }
  .stormy { color: var(--surge); font-weight: 700 }
}

.fit {
  .segmented { align-self: start }
  .bar { display: inline-block; height: 0.55rem; border-radius: 2px; background: var(--tide) }
  .amplitude { display: inline-block; min-width: 4.6em }
}

.card.rise {
  grid-column: 1 / -1;
  flex-flow: row wrap;
  gap: 0.5rem 2rem;

  > :first-child { flex: 100 1 24rem; min-width: 0 }
  p { margin: 0.25rem 0 0; font-size: 0.87rem }
  strong { color: var(--foreground) }
  .means { flex: 1 1 14rem; max-height: 15rem }
}

.sea button[aria-pressed="true"] { background: var(--surge); color: var(--card) }

.tools { display: flex; flex-wrap: wrap; align-items: center; gap: 0.25rem }

.search {
  display: flex;
  flex-flow: row wrap;
  align-items: center;
  gap: 0.4rem;
  margin-top: auto;
  font-size: 0.87rem;

  label { display: flex; align-items: center; gap: 0.35rem; margin-inline-end: auto; font-weight: 400 }
  input { width: 3.2rem; min-height: 1.9rem; padding: 0.1rem 0.4rem; text-align: end }
  button { align-self: center }
  input:invalid { border-color: var(--destructive) }
}

.what-if {
  display: flex;
  flex-wrap: wrap;
  gap: 0.75rem 1.25rem;
  padding-top: 0.75rem;
  border-top: 1px solid var(--border);

  .answer { display: grid; flex: 1 1 16rem; align-content: space-between; gap: 0.5rem }
  #answer { min-height: 5.8rem }
  .answer:has(:checked) #answer { min-height: 9.4rem }
  #answer strong { font: 700 1.5rem / 1.3 var(--font-heading); color: var(--observed) }
  #answer strong.hypothetical { color: var(--hypothetical) }
  #answer p { margin: 0.2rem 0 0; font-size: 0.87rem; color: var(--muted-foreground) }

  .timing { container-type: inline-size; flex: 100 1 24rem; min-width: 0; padding: 1rem 0.5rem 0 2.2rem }
  #curve { height: 4.6rem }

  /* The slider overhangs the curve by half its thumb, so that the thumb lines up with the dot. */
  input[type="range"] {
    display: block;
    width: calc(100% + 16px);
    max-width: none;
    margin-inline: -8px;
  }
}

.what-if input { @palette { color: #8a2fc2 } }

.range-choice {
  display: flex;
  align-items: center;
  justify-content: space-between;
  gap: 0 0.5rem;
  color: var(--muted-foreground);

  small { font-size: 11.5px; white-space: nowrap }

  @container (width < 30rem) {
    flex-wrap: wrap;

    .segmented { order: 1; margin: 0.4rem auto 0 }
    small { flex: 40% }
    small:last-child { text-align: end }
  }
}

dialog {
  width: 38rem;

  textarea { width: 100%; height: 11rem; field-sizing: fixed; font: 0.87rem / 1.4 ui-monospace, monospace }
  small { display: block; color: var(--muted-foreground) }
  footer > .ghost:first-child { margin-inline-end: auto }
}

.load {
  #load-notice { overflow-wrap: anywhere }
  .drop-zone { display: grid; justify-items: start; gap: 0.5rem }
  .chosen-file { display: flex; gap: 1rem; margin: 0; overflow-wrap: anywhere }
  .row > label { flex: 1 1 10rem }
}

.notes {
  display: grid;
  grid-template-columns: repeat(auto-fit, minmax(16rem, 1fr));
  gap: 1rem 2rem;
  padding: 1.5rem 1rem 0;

  h2 { margin: 0 0 0.25rem; font: 700 1rem var(--font-heading) }
  p { margin: 0; font-size: 0.87rem; color: var(--muted-foreground) }
}

.page > .alert { margin-bottom: 1rem }

@media (width < 34rem) {
  .page { padding-inline: 0.5rem }
  .masthead { padding-inline: 0.5rem }
  .masthead .primary { order: -1 }
  .card { padding-inline: 0.75rem }
  .card :is(th, td) { padding-inline: 0.2rem; font-size: 0.82rem }
  .ranking td .badge { display: flex; width: fit-content }
  .what-if .timing { padding-inline-start: 1.8rem }
  .range-choice .segmented button { padding-inline: 0.5rem; font-size: 0.82rem }
}
