.paste {
  display: grid;
  grid-template: auto minmax(24rem, 1fr) / minmax(0, 1fr) minmax(0, 1fr);
  gap: 1.5rem 2rem;
  height: 100%;
  max-width: 78rem;
  margin-inline: auto;
  padding: 2rem;
}

hgroup { grid-column: 1 / -1; max-width: 48rem }
h2 { font-size: clamp(1.6rem, 4vw, 2.4rem); line-height: 1.15; margin-bottom: 0.5rem }
hgroup p { font-size: 1rem }

.intake { display: grid; grid-template: minmax(0, 1fr) auto / minmax(0, 1fr); gap: 0.75rem }

textarea {
  field-sizing: fixed;
  height: 100%;
  max-height: none;
  padding: 1rem;
  resize: none;
  text-overflow: clip;
  background: var(--paper);
  font: 0.8rem / 1.6 var(--font-typed);
}

.illustration { display: grid; align-content: safe center; gap: 0.75rem; margin: 0 }
.illustration p { margin: 0 }
.before { font: 0.9rem / 1.75 var(--font-typed) }
.after { display: grid; gap: 0.5rem; font: 1.2rem / 1.55 var(--font-heading) }
.after .lifted { font-size: 0.95rem }

figcaption, .caption {
  color: var(--muted-foreground);
  font-size: 0.72rem;
  font-weight: 600;
  letter-spacing: 0.08em;
  text-transform: uppercase;
}

.illustration .caption { margin-top: 0.5rem; padding-top: 1.25rem; border-top: 1px dashed var(--border) }

del { color: var(--red-pencil) }
.lifted { color: var(--blue-pencil) }

mark {
  padding-inline: 0.15em;
  border-radius: 3px;
  background: color-mix(in srgb, var(--green-pencil) 16%, transparent);
  color: inherit;
}

mark.dropped { background: color-mix(in srgb, var(--red-pencil) 20%, transparent) }

@media (max-width: 860px) {
  .paste { grid-template: auto 22rem auto / minmax(0, 1fr); height: auto; padding: 1rem }
}
