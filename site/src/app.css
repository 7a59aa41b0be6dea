.page {
  display: flex;
  flex-direction: column;
  gap: 0.6rem;
  max-width: 80rem;
  min-height: 100dvh;
  margin: 0 auto;
  padding: 0.5rem 0.75rem 0;
}

.riding { display: flex; flex: 1; flex-direction: column; gap: 0.75rem }
.overview { display: flex; flex-direction: column; gap: 0.75rem; min-width: 0 }

@media (width < 60rem) {
  .riding > :global(.dock) { position: sticky; bottom: 0; z-index: 2; order: 1; margin-inline: -0.75rem }
}

/* On a wide screen nothing scrolls but the list. */
@media screen and (width >= 60rem) {
  .page { gap: 0.9rem; padding: 1.1rem 1.5rem 1.5rem }

  .riding {
    display: grid;
    grid-template: auto minmax(22rem, 1fr) / minmax(0, 1fr) 27rem;
    gap: 0.75rem 1rem;
  }

  .overview { grid-row: span 2 }
}
