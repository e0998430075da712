@import "stet/look";

@palette { color: #b23a26; gray: warm; buttons: ink }

/* A proofreader's desk: warm paper, and a colored pencil for each kind of repair. */
:root {
  --font-heading: "Iowan Old Style", Charter, Georgia, "Liberation Serif", serif;
  --font-typed: ui-monospace, Menlo, Consolas, "Liberation Mono", monospace;
  --desk: light-dark(#f4efe6, #171513);
  --paper: light-dark(#fffdf9, #221f1c);
  --red-pencil: light-dark(#b23a26, #f29582);
  --blue-pencil: light-dark(#255ea8, #8fb8f0);
  --green-pencil: light-dark(#1d7047, #7fd0a2);
  --brown-pencil: light-dark(#8a5212, #e6b377);
  --violet-pencil: light-dark(#6a44ad, #c0a5f2);
  --highlighter: light-dark(#ffe9a3, #54430f);
}

.app {
  --pencil: var(--red-pencil);
  display: grid;
  grid-template: auto minmax(0, 1fr) / minmax(0, 1fr);
  height: 100dvh;
  background: var(--desk);
}

.step-footnotes { --pencil: var(--blue-pencil) }
.step-outline { --pencil: var(--brown-pencil) }
.step-hyphens { --pencil: var(--green-pencil) }
.step-lines { --pencil: var(--violet-pencil) }

h2 { font-family: var(--font-heading); font-size: 1.4rem }

.panel { height: 100%; margin: 0; padding: 0; overflow: auto }

.top {
  display: grid;
  grid-template-columns: 1fr auto 1fr;
  align-items: center;
  gap: 0 1rem;
  padding-inline: 1.25rem;
  border-bottom: 1px solid var(--border);
  background: var(--paper);
}

.top h1 { margin: 0; font-size: 1.2rem; white-space: nowrap }
.top h1 span { margin-right: 0.4rem; color: var(--red-pencil) }
.tools { --gap: 0.25rem; flex-wrap: nowrap; justify-content: end }
.tools button { white-space: nowrap }

.steps { counter-reset: step; margin: 0; border: 0; box-shadow: none }
.steps [role="tab"] { display: flex; align-items: center; gap: 0.4rem; height: 3.5rem }

.steps [role="tab"]::before {
  counter-increment: step;
  content: counter(step) / "";
  display: grid;
  place-content: center;
  width: 1.3rem;
  height: 1.3rem;
  border-radius: 50%;
  background: var(--desk);
  font-size: 0.72rem;
}

.steps [aria-selected="true"]::before { background: var(--pencil); color: var(--paper) }

.sheet {
  padding: clamp(1rem, 3vw, 2.25rem);
  overflow: auto;
  border: 1px solid var(--border);
  border-radius: 4px;
  background: var(--paper);
  box-shadow: 0 10px 24px -16px #3b2a1466;
}

.flowing :is(.paragraph, .heading) {
  margin: 0;
  padding-bottom: 0.9em;
  font: 1.08rem / 1.55 var(--font-heading);
  white-space: pre-wrap;
  text-wrap: wrap;
  overflow-wrap: anywhere;
}

/* The copied text's own headings, wherever it flows. */
.app p[role="heading"] { font-weight: 700; line-height: 1.3 }
.app p[aria-level="1"] { font-size: 1.5rem }
.app p[aria-level="2"] { font-size: 1.3rem }
.app p[aria-level="3"] { font-size: 1.15rem }
.app p:is([aria-level="5"], [aria-level="6"]) { font-style: italic }
.app p[aria-level="6"] { font-weight: 400 }

/* A tip covers the marks on the next lines, which have to stay in reach. */
.tip { pointer-events: none }

@media (max-width: 1120px) {
  .top { grid-template-columns: 1fr auto; padding: 0.5rem 0.75rem 0 }
  .top h1 { font-size: 1.05rem }
  .steps { grid-area: 2 / 1 / 3 / 3 }
  .steps [role="tab"] { height: 2.75rem }
}

@media (max-width: 720px) {
  .steps { justify-content: space-between; gap: 0 }
  .steps [role="tab"] { gap: 0.2rem; padding-inline: 0.1rem; font-size: min(0.8rem, 3.4vw) }
  .steps [role="tab"]::before { display: none }
}
