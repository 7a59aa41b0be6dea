.roadbook {
  --background: var(--sheet);

  display: flex;
  flex: 1;
  flex-direction: column;
  min-width: 0;
  border: 1px solid var(--rule);
  border-radius: 1rem;
  background: var(--sheet);
}

.roadbook :global([role="tab"]) { flex: 1 1 auto; justify-content: center; min-height: 2.75rem }
.roadbook > :global([role="tablist"]) { flex: none; margin: 0; padding-inline: 0.75rem }
.panel { margin: 0; padding: 0.4rem }

@media (width < 26rem) {
  .roadbook > :global([role="tablist"]) { gap: 0; padding-inline: 0.25rem }
  .roadbook :global([role="tab"]) { padding-inline: 0.25rem; font-size: 0.9rem }
}

@media screen and (width >= 60rem) {
  .panel { flex: 1; overflow-y: auto; contain: size }
}
