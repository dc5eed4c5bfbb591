@import "stet/look";
@import "./styles/chart.css";
@import "./styles/panels.css";
@import "./styles/regions.css";

@palette { color: #a8351f; gray: warm }

/* The page is vellum. The newer form is in rubricator's red, and the older in blue-black ink. */
:root {
  --font-heading: "Iowan Old Style", "Palatino Linotype", Palatino, Georgia, "Liberation Serif", serif;
  --radius: 6px;
  --vellum: light-dark(#f6f0e2, #191613);
  --leaf: light-dark(#fffcf4, #221e1a);
  --rule: light-dark(#ddd2b9, #3d362e);
  --ink: light-dark(#2a2119, #f0e7d6);
  --newer: light-dark(#b0381f, #f2906f);
  --older: light-dark(#2c5a7c, #86b7dc);
  --gold: light-dark(#8a6409, #e2b950);
  --secondary: light-dark(#efe7d3, #332d26);
  --muted: light-dark(#efe7d4, #2b2620);
  --border: var(--rule);
  --input: light-dark(#7a705f, #8d8374);
  --background: var(--vellum);
  --card: var(--leaf);
  --popover: var(--leaf);
}

html, body { background: var(--vellum); color: var(--ink) }
h1, h2, h3, [lang="is"] { font-family: var(--font-heading) }
.newer { color: var(--newer) }
.older { color: var(--older) }

.page { max-width: 82rem; margin-inline: auto; padding: 0 clamp(0.9rem, 3vw, 2rem) 4rem }

.masthead {
  display: flex;
  flex-wrap: wrap;
  align-items: center;
  gap: 0.25rem 1.5rem;
  padding-top: 0.6rem;
  border-bottom: 1px solid var(--rule);

  h1 { margin: 0 auto 0 0; font-size: 1.35rem; font-weight: 600; letter-spacing: 0 }
  h1::first-letter { color: var(--newer); font-size: 1.4em }
  [role="tablist"] { border: 0; box-shadow: none }
  .row { --gap: 0 }
  [role="tab"] i { font-size: 1.1rem }
}

.about { margin: 0; color: var(--muted-foreground) }

.lede { display: flex; flex-wrap: wrap; align-items: center; gap: 0.3rem 0.6rem; margin: 1.3rem 0 0.3rem }
.headline { margin: 0 auto 0 0; font-size: clamp(1.6rem, 3.6vw, 2.5rem); font-weight: 400; line-height: 1.15; overflow-wrap: anywhere }

.other-spellings {
  display: flex;
  flex-wrap: wrap;
  gap: 0 1.5rem;
  margin: 0 0 0.3rem;
  padding: 0;
  list-style: none;
  overflow-wrap: anywhere;

  li { margin: 0 }
  i { font-size: 1.1em }
}

.caption, .findings dt {
  color: var(--muted-foreground);
  font-size: 0.72rem;
  font-weight: 600;
  letter-spacing: 0.06em;
  text-transform: uppercase;
}

.findings {
  display: grid;
  grid-template-columns: repeat(4, minmax(0, 1fr));
  gap: 1rem 1.5rem;
  min-height: 5.5rem;
  margin: 1rem 0;

  > div { padding-left: 0.8rem; border-left: 2px solid var(--rule); overflow-wrap: anywhere }
  dd { margin: 0; font-size: 0.85rem }
  .figure { font: 600 1.5rem/1.3 var(--font-heading) }

  @media (width < 50rem) {
    grid-template-columns: repeat(2, minmax(0, 1fr));
    dt { letter-spacing: 0.02em; font-size: 0.66rem }
    .figure { font-size: 1.2rem }
  }
}

.chapter {
  margin-top: 2.8rem;
  padding-top: 1.4rem;
  border-top: 1px solid var(--rule);

  > h2 { margin: 0; font-size: 1.7rem; font-weight: 400 }
  > h2::first-letter { color: var(--newer); font-weight: 600 }
  .intro { max-width: 52rem; margin: 0.3rem 0 1.2rem; color: var(--muted-foreground) }
}
