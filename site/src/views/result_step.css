.result {
  display: grid;
  grid-template: minmax(0, 1fr) / minmax(0, 1fr) minmax(0, 29rem);
  gap: 2rem;
  height: 100%;
  max-width: 78rem;
  margin-inline: auto;
  padding: 1.5rem 2rem;
}

aside { overflow-y: auto; padding: 0.25rem }

@media (max-width: 860px) {
  .result { display: flex; flex-direction: column-reverse; height: auto; padding: 1rem }
}
