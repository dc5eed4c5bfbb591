.region {
  display: grid;
  grid-template-columns: 11rem minmax(0, 1fr);
  gap: 0.2rem 1rem;

  &:has(.plot) + &:has(.plot) { margin-top: 0.6rem }
  h3 { margin: 0; font-size: 1.15rem; overflow-wrap: anywhere }
  p { margin: 0; color: var(--muted-foreground); font-size: 0.8rem }
  .plot { height: 5.5rem }
  .share { stroke-width: 1.75 }
  &.leader h3 { color: var(--newer) }
  &.leader .turning span { background: var(--newer) }

  @media (width < 40rem) { grid-template-columns: minmax(0, 1fr) }
}
