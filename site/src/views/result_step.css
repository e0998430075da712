.result {
  display: grid;
  grid-template: minmax(0, 1fr) / minmax(0, 1fr) minmax(0, 29rem);
  gap: 2rem;
  height: 100%;
  max-width: 78rem;
  margin-inline: auto;
  padding: 1.5rem 2rem;
}

aside { --gap: 0.85rem; overflow-y: auto; padding: 0.25rem }
.summary { margin-top: -0.7rem }
.segmented { align-self: start; justify-self: start }

.recap { margin: 0; padding: 0.6rem 0; border-block: 1px solid var(--border); list-style: none }
.recap li { display: flex; align-items: center; justify-content: space-between; margin: 0; min-height: 1.7rem }
.recap button { color: var(--pencil) }

@media (max-width: 860px) {
  .result { display: flex; flex-direction: column-reverse; height: auto; padding: 1rem }
}
