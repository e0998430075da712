.galley {
  container-type: inline-size;
  display: grid;
  grid-template: auto minmax(0, 1fr) / minmax(0, 1fr);
  height: 100%;
  background: var(--paper);
}

#galley { overflow-y: auto; padding-bottom: 3rem; outline-offset: -2px }
#galley, .titles { scrollbar-gutter: stable }

.pair {
  display: grid;
  grid-template-columns: minmax(0, 1.35fr) minmax(0, 1fr);
  border-bottom: 1px solid color-mix(in srgb, var(--border) 55%, transparent);
}

.titles { overflow: hidden; border-color: var(--border) }

h3 {
  margin: 0;
  padding: 0.6rem 1.25rem 0.6rem 3.25rem;
  color: var(--muted-foreground);
  font-size: 0.72rem;
  letter-spacing: 0.08em;
  text-transform: uppercase;
}

.copied { padding-block: 0.6rem }
.flowed { padding: 0.6rem 1.25rem; border-inline-start: 1px solid var(--border) }

.line {
  display: grid;
  grid-template-columns: 3.25rem minmax(0, 1fr);
  padding-block: 2px;
  padding-inline-end: 0.5rem;
  font-size: 0.85rem;
  line-height: 20px;
}

.line-number {
  padding-inline-end: 0.75rem;
  color: var(--muted-foreground);
  font-size: 0.7rem;
  text-align: end;
  user-select: none;
}

.words { display: flex }
.words, .block { overflow-wrap: anywhere; text-wrap: wrap }
.is-removed { color: var(--red-pencil); --strike: line-through }
.is-notes { color: var(--blue-pencil) }
.line.is-removed, .line.is-notes { background: color-mix(in srgb, currentColor 7%, transparent) }
.lit, .line.lit { background: color-mix(in srgb, var(--pencil) 14%, transparent) }

.block { margin: 0; font: 1rem / 24px var(--font-heading) }
.block.item { padding-inline-start: 0.8em; text-indent: -0.8em }
.block.is-notes { margin-top: 0.4rem; font-size: 0.85rem; line-height: 1.35 }

.block.is-notes::after {
  content: "↓ to the end";
  margin-inline-start: 0.5rem;
  color: var(--muted-foreground);
  font: 0.7rem var(--font-sans);
  white-space: nowrap;
}

mark {
  padding: 0;
  border-radius: 0;
  background: color-mix(in srgb, var(--pencil) 20%, transparent);
  color: inherit;
}

@container (max-width: 700px) {
  .pair { grid-template-columns: minmax(0, 1fr) }
  .titles h3 { display: none }
  #galley { scrollbar-gutter: auto }
  .flowed { border: 0; background: var(--desk) }
  .line { grid-template-columns: 2.25rem minmax(0, 1fr); font-size: 0.75rem }
}
