.review { display: grid; grid-template: minmax(0, 1fr) auto / minmax(0, 1fr); height: 100% }
.scrolling { padding: 1.1rem 1.1rem 0.5rem; overflow-y: auto; outline: none }
footer { padding: 0.6rem 1.1rem; border-top: 1px solid var(--border) }

h2, p, ul { margin: 0 }
ul { padding: 0; list-style: none }
label { margin-bottom: 0.75rem; font-size: 0.85rem }

.summary { margin-block: 0.3rem; color: var(--pencil); font-weight: 600 }
.advice { margin-bottom: 0.9rem; font-size: 0.85rem }

.groups:has(li) { margin-bottom: 0.75rem; border-top: 1px solid var(--border) }

.groups li {
  display: grid;
  grid-template-columns: minmax(0, 1fr) auto;
  align-items: center;
  gap: 0.5rem;
  margin: 0;
  padding-block: 0.45rem;
  border-bottom: 1px solid var(--border);
  font-size: 0.85rem;
  overflow-wrap: anywhere;
}

.groups button { background: var(--paper); box-shadow: inset 0 0 0 1px var(--border) }

.finding {
  display: grid;
  grid-template-columns: minmax(0, 1fr) auto;
  align-items: start;
  gap: 0.15rem 0.5rem;
  margin: 0 0 0.5rem;
  padding: 0.6rem 0.7rem;
  border: 1px solid var(--border);
  border-radius: 6px;
  background: var(--paper);
}

.title {
  align-self: center;
  font: 1rem / 1.3 var(--font-heading);
  text-align: start;
  white-space: normal;
  overflow-wrap: anywhere;
  cursor: pointer;
}

.title:hover { color: var(--pencil); text-decoration: underline }
.verdict, .why { grid-column: 1 / -1; color: var(--muted-foreground); font-size: 0.78rem }
.why { line-height: 1.35; overflow-wrap: anywhere }
.verdict b { color: var(--pencil) }
.badge { margin-inline-start: 0.4rem; font-size: 0.72rem }
.close-call { background: var(--highlighter); color: var(--foreground) }

.heading-tools { --gap: 0.15rem; grid-column: 1 / -1; margin-top: 0.25rem }
.heading-tools :global(select) { width: auto; min-height: 0; padding-block: 0.2rem; font-size: 0.8rem }
