header { display: flex; align-items: center; gap: 0.2rem }
hgroup { display: block; flex: 1; min-width: 0 }

p {
  margin: 0;
  color: var(--shelter);
  font-size: 0.68rem;
  font-weight: 700;
  letter-spacing: 0.12em;
  text-transform: uppercase;
}

h1 {
  margin: 0;
  overflow: hidden;
  font-size: clamp(1.15rem, 3vw, 1.75rem);
  line-height: 1.25;
  text-overflow: ellipsis;
  white-space: nowrap;
}

header :global(button.icon) { width: 2.75rem; height: 2.75rem }

.logo {
  display: none;
  place-items: center;
  width: 3rem;
  height: 3rem;
  margin-right: 0.6rem;
  border-radius: 50%;
  background: var(--foreground);
  color: var(--paper);
}

.logo :global(svg) { width: 1.6rem; height: 1.6rem }

@media (width >= 40rem) {
  .logo { display: grid }
}
