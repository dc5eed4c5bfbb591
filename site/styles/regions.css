.region {
  display: grid;
  grid-template-columns: 11rem minmax(0, 1fr);
  gap: 0.2rem 1rem;

  &:has(.plot) + &:has(.plot) { margin-top: 0.6rem }
  h3 { margin: 0; font-size: 1.15rem; overflow-wrap: anywhere }
  p { margin: 0; color: var(--muted-foreground); font-size: 0.8rem }
  .plot { height: 5.5rem }
  .share { stroke-width: 1.75 }
  &.leader h3 { color: var(--newer) }
  &.leader .turning span { background: var(--newer) }

  @media (width < 40rem) { grid-template-columns: minmax(0, 1fr) }
}

.regions {
  display: flex;
  flex-wrap: wrap;
  align-items: center;
  gap: 1rem 2rem;

  .region-charts { flex: 3 1 34rem; min-width: 0 }
}

.spread-map {
  flex: 2 1 20rem;
  max-width: 32rem;
  margin: 0 auto;

  > svg { width: 100%; height: auto }
  polygon { fill: color-mix(in srgb, currentColor var(--strength), var(--leaf)); stroke: var(--muted-foreground); stroke-width: 0.75; stroke-linejoin: round }
  polygon.unknown { fill: none; stroke-dasharray: 2 3 }
  text { fill: var(--ink); font: 13px var(--font-heading); text-anchor: middle }
  text.figure { font-size: 22px; font-weight: 600 }
  .row { flex-wrap: nowrap }
  button { min-width: 5.2rem }
  input { flex: 1 }
  figcaption { margin-top: 0.3rem; color: var(--ink); font: 1.15rem var(--font-heading); text-align: center }
}
