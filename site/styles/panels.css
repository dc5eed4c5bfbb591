.workbench {
  display: grid;
  grid-template-columns: minmax(0, 1fr) 18rem;
  gap: 1.5rem;

  > aside { display: flex; flex-direction: column; gap: 1rem }

  @media (width < 62rem) { grid-template-columns: minmax(0, 1fr) }
}

.leaf { padding: 1rem; border: 1px solid var(--rule); border-radius: var(--radius); background: var(--leaf) }

.quotation {
  overflow-wrap: anywhere;

  .close { float: right; margin: -0.5rem -0.5rem 0 0.3rem }
  blockquote { margin: 0 0 0.3rem; padding: 0; border: 0; color: inherit; font-size: 1.3rem; line-height: 1.25 }
  dl { display: grid; grid-template-columns: auto 1fr; gap: 0.25rem 0.8rem; margin: 0.8rem 0 0; font-size: 0.85rem }
  dt { color: var(--muted-foreground); white-space: nowrap }
  dd { margin: 0 }

  /* With no room beside the chart, it rises from the bottom of the window. */
  @media (width < 62rem) {
    position: fixed;
    inset: auto 0.5rem 0.5rem;
    z-index: 5;
    max-height: 60vh;
    overflow: auto;
    box-shadow: 0 4px 24px rgb(0 0 0 / 0.3);
  }
}

.method {
  display: flex;
  flex-wrap: wrap;
  gap: 0.8rem 1.2rem;
  margin: 1rem 0 0 2.6rem;

  .caption { display: block; margin-bottom: 0.25rem }
  .segmented { flex-wrap: wrap }

  @media (width < 40rem) { margin-left: 0 }
}

.quotation .row { --gap: 0.4rem; margin-top: 0.8rem }

.experiments {
  display: grid;
  gap: 0.45rem;

  h3 { margin: 0 0 0.2rem; font-size: 1.2rem }
  > button { justify-content: start; min-height: 2.2rem }
  > button svg { color: var(--newer) }
  p { margin: 0; font-size: 0.82rem }
}

.outcome {
  display: grid;
  grid-template-columns: auto 1fr;
  align-items: baseline;
  gap: 0.1rem 0.5rem;
  margin: 0.5rem 0 0;

  dt { font-size: 0.85rem; font-weight: 400 }
  dd { margin: 0; text-align: right }
  del { color: var(--muted-foreground); font-size: 0.85rem }
  strong { font: 600 1.3rem var(--font-heading) }
  #naive-date strong { color: var(--gold) }
}

.tried {
  margin: 0;
  padding: 0;
  font-size: 0.82rem;
  list-style: none;

  li { display: flex; align-items: center; justify-content: space-between; margin: 0; border-top: 1px solid var(--rule) }
}

#half-centuries {
  max-width: 32rem;

  /* A form's name may be of any length, and the table has to fit a phone. */
  th:nth-child(2), th:nth-child(3) { white-space: normal; overflow-wrap: anywhere; font-style: italic }
  tbody tr:last-child td { font-weight: 600 }
}

[aria-label="By half-century"] .intro { overflow-wrap: anywhere }
.download-table { margin-top: 0.8rem }

.spreads {
  display: grid;
  grid-template-columns: repeat(auto-fit, minmax(min(18rem, 100%), 1fr));
  gap: 1rem;
  margin-bottom: 1.2rem;

  figure { margin: 0 }
  ul { display: grid; grid-template-columns: auto 1fr auto; gap: 0.15rem 0.6rem; margin: 0.5rem 0 0; padding: 0 }
  li { display: grid; grid-column: 1 / -1; grid-template-columns: subgrid; align-items: center; margin: 0; font-size: 0.85rem }
  li > :last-child { text-align: right }
  .bar { width: max(3px, 100% * var(--part)); height: 0.7rem; border-radius: 2px; background: var(--older) }
  .usual { font-weight: 600 }
  .upset { color: var(--newer) }
  .upset .bar { background: var(--newer) }
}

.own-study {
  width: min(46rem, 100vw - 1.5rem);
  max-width: none;
  padding-bottom: 0;

  /* A field that gets the focus is scrolled clear of the buttons, even if they take two lines under a reason. */
  scroll-padding-bottom: 11rem;

  form { max-width: none }
  p { margin: 0 }
  .sheet-rules { margin: 0; color: var(--muted-foreground); font-size: 0.85rem }
  .sheet-rules li { margin: 0 }
  #verdict { overflow-wrap: anywhere }
  .drop-zone { display: grid; justify-items: start; gap: 0.5rem; padding: 0; border: 0 }
  textarea { width: 100%; height: 12rem; field-sizing: fixed; font: 0.8rem/1.5 ui-monospace, monospace }
  footer .danger { margin-right: auto }
  #marks-needed { flex-basis: 100%; text-align: end }

  /* With nothing to say it takes no room, but stays where a screen reader is listening. */
  #marks-needed:empty { position: absolute }

  /* The buttons stay in view while the rest scrolls. The shadow hides a focus ring's sides. */
  footer {
    position: sticky;
    bottom: 0;
    margin: 0;
    padding-block: 0.9rem;
    border-top: 1px solid var(--rule);
    background: var(--leaf);
    box-shadow: -0.5rem 0 var(--leaf), 0.5rem 0 var(--leaf);
  }
}

.spelling-marks {
  gap: 0;

  [role="radiogroup"] { display: flex; flex-wrap: wrap; align-items: center; gap: 0 1rem; padding: 0.25rem 0; border-top: 1px solid var(--rule) }
  .spelling { flex: 1 1 9rem; min-width: 0; overflow-wrap: anywhere }
  i { font-size: 1.15rem }

  @media (width < 34rem) { .spelling { flex-basis: 100% } }
}

.explanation {
  display: grid;
  grid-template-columns: repeat(auto-fill, minmax(min(20rem, 100%), 1fr));
  gap: 1.2rem 2.5rem;
  margin: 1rem 0 0;

  dt { color: var(--ink); font: 600 1.1rem var(--font-heading) }
  dd { margin: 0.2rem 0 0; color: var(--muted-foreground) }
}
