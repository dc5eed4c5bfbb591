/* A plot's drawings are stretched to fill it, so their strokes are kept from scaling. */
.plot {
  position: relative;
  overflow: hidden;
  /* The hatching shows wherever there's no curve to cover it. */
  background: repeating-linear-gradient(135deg, var(--rule) 0 1px, var(--vellum) 1px 8px);

  > svg { position: absolute; inset: 0; width: 100%; height: 100% }
  path { fill: none; stroke-linejoin: round; stroke-linecap: round; vector-effect: non-scaling-stroke }
  .area { fill: color-mix(in srgb, currentColor 7%, var(--leaf)) }
  .band { fill: var(--ink); opacity: 0.12 }
  .half { stroke: var(--ink); opacity: 0.2 }
  .share { stroke: var(--ink); stroke-width: 2.5 }
  .naive { stroke: var(--gold); stroke-width: 1.75; stroke-dasharray: 5 5 }
}

.gap {
  position: absolute;
  inset-block: 0;
  display: grid;
  place-content: center;

  span { z-index: 1; padding: 0.2rem 0.3rem; background: var(--vellum); font-size: 0.8rem; text-align: center }
  small { font-size: inherit; white-space: nowrap }
}

.turning {
  position: absolute;
  inset-block: 50% 0;
  border-left: 1px solid var(--ink);

  &::before {
    content: "";
    position: absolute;
    width: 11px;
    height: 11px;
    border: 2px solid var(--ink);
    border-radius: 50%;
    background: var(--leaf);
    translate: -6px -5px;
  }

  span {
    position: absolute;
    bottom: 0;
    z-index: 1;
    padding: 0 0.4rem;
    background: var(--ink);
    color: var(--leaf);
    font-size: 0.8rem;
    font-weight: 600;
  }
}

.year-axis {
  position: relative;
  height: 1.6rem;
  border-top: 1px solid var(--muted-foreground);
  color: var(--muted-foreground);
  font-size: 0.78rem;

  span { position: absolute; top: 0.3rem; translate: -50% }
  span::before { content: ""; position: absolute; top: -0.3rem; left: 50%; height: 4px; border-left: 1px solid }
}

.chart {
  display: grid;
  grid-template-columns: 2.6rem minmax(0, 1fr);
  margin: 0;

  > * { grid-column: 2 }
  .plot { height: clamp(22rem, 48vh, 34rem) }
}

.chart > .share-axis {
  grid-column: 1;
  display: flex;
  flex-direction: column;
  justify-content: space-between;
  padding-right: 0.4rem;
  color: var(--muted-foreground);
  font-size: 0.75rem;
  line-height: 0;
  text-align: right;
}

.legend {
  display: flex;
  flex-wrap: wrap;
  gap: 0.1rem 1.1rem;
  margin: 0 0 0.6rem;
  padding: 0;
  font-size: 0.82rem;
  list-style: none;
  overflow-wrap: anywhere;

  li { display: flex; align-items: center; gap: 0.4rem; margin: 0 }
  li::before { content: ""; flex: none }
  i { font-size: 1.15em }
  .key-share::before { width: 1.3rem; border-top: 2px solid; box-shadow: 0 0 0 4px color-mix(in srgb, var(--ink) 12%, transparent) }
  .key-naive::before { width: 1.3rem; border-top: 2px dashed var(--gold) }
}

#plot { contain: strict; cursor: crosshair; touch-action: pan-y; user-select: none }

.readout {
  position: absolute;
  inset-block: 0;
  border-left: 1px dotted var(--ink);
  pointer-events: none;

  p {
    position: absolute;
    margin: 0;
    padding: 0.1rem 0.45rem;
    background: var(--ink);
    color: var(--leaf);
    font-size: 0.78rem;
    white-space: nowrap;
  }

  &.flipped p { right: 0 }
}

.zoom {
  --gap: 0.4rem;

  > :first-child { flex: 1 1 14rem }
  output { min-width: 5.2rem; font-size: 0.85rem; font-variant-numeric: tabular-nums; text-align: center }
  .primary { min-width: 8.5rem }
}

.year-reading {
  align-items: center;
  margin-top: 0.4rem;
  font-size: 0.85rem;

  label { display: flex; flex-direction: row; align-items: center; gap: 0.5rem; margin: 0; font-size: inherit }
  input { width: 5rem }
}

.chart figcaption { margin-top: 0.4rem; color: var(--muted-foreground); font-size: 0.8rem }

/* As the scholar zooms in, the curve gives way to the quotations. */
#plot {
  .share, .naive { opacity: calc(1 - 0.7 * var(--closeness)) }
  .band { opacity: calc(0.12 - 0.06 * var(--closeness)) }
}

.dots {
  --dot: calc(1px + 0.75px * var(--closeness));
  pointer-events: none;
  opacity: calc(0.55 + 0.45 * var(--closeness));

  path { stroke: currentColor }
  .slight { stroke-width: calc(1.8 * var(--dot)) }
  .middling { stroke-width: calc(3.2 * var(--dot)) }
  .heavy, .set_aside { stroke-width: calc(4.8 * var(--dot)) }
  .hole { stroke: var(--leaf); stroke-width: calc(3 * var(--dot)) }

  @media (width < 40rem) { --dot: calc(0.6px + 1.1px * var(--closeness)) }
}

.legend :is(.key-dot, .key-ring)::before { width: 8px; height: 8px; border: 1.5px solid; border-radius: 50% }
.legend .key-dot::before { background: currentColor }

.label {
  position: absolute;
  padding-inline: 8px 6px;
  overflow: hidden;
  font-size: 0.92rem;
  line-height: 1.25;
  text-overflow: ellipsis;
  white-space: nowrap;
  translate: 0 -50%;
  animation: appear 0.3s;

  > span { padding-inline: 2px; border-radius: 3px; background: color-mix(in srgb, var(--leaf) 70%, transparent) }
  &.flipped { padding-inline: 6px 8px; text-align: right }
  &.set-aside { font-style: italic; opacity: 0.6 }
}

@keyframes appear { from { opacity: 0 } }

.label { cursor: pointer }
.label:hover > span { background: var(--leaf); box-shadow: 0 0 0 1px var(--rule) }

.chosen-ring, .chosen-date { position: absolute; box-sizing: border-box }
.chosen-ring { width: 17px; height: 17px; border: 2px solid var(--ink); border-radius: 50%; translate: -50% -50% }
.chosen-date { height: 1.25rem; border-radius: 3px; background: currentColor; opacity: 0.25; translate: 0 -50% }

@media (width < 40rem) {
  .chart { grid-template-columns: 2.1rem minmax(0, 1fr) }
  .chart > :is(.legend, .zoom, .year-reading, figcaption) { grid-column: 1 / -1 }
  .chart > .share-axis { padding-right: 0.2rem; font-size: 0.68rem }
  .zoom > :first-child { flex-basis: 100% }
  .zoom output { margin-right: auto }
  .year-axis { font-size: 0.68rem }
  .label { font-size: 0.85rem }
}
