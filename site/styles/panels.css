.workbench {
  display: grid;
  grid-template-columns: minmax(0, 1fr) 18rem;
  gap: 1.5rem;

  > aside { display: flex; flex-direction: column; gap: 1rem }

  @media (width < 62rem) { grid-template-columns: minmax(0, 1fr) }
}

.leaf { padding: 1rem; border: 1px solid var(--rule); border-radius: var(--radius); background: var(--leaf) }

.quotation {
  overflow-wrap: anywhere;

  .close { float: right; margin: -0.5rem -0.5rem 0 0.3rem }
  blockquote { margin: 0 0 0.3rem; padding: 0; border: 0; color: inherit; font-size: 1.3rem; line-height: 1.25 }
  dl { display: grid; grid-template-columns: auto 1fr; gap: 0.25rem 0.8rem; margin: 0.8rem 0 0; font-size: 0.85rem }
  dt { color: var(--muted-foreground); white-space: nowrap }
  dd { margin: 0 }
}

.method {
  display: flex;
  flex-wrap: wrap;
  gap: 0.8rem 1.2rem;
  margin: 1rem 0 0 2.6rem;

  .caption { display: block; margin-bottom: 0.25rem }
  .segmented { flex-wrap: wrap }

  @media (width < 40rem) { margin-left: 0 }
}
