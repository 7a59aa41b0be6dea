.learned {
  display: grid;
  grid-template-columns: repeat(4, auto);
  margin: 0;
  padding: 0.6rem 0;
  border: 1px solid var(--rule);
  border-radius: 1rem;
  background: var(--sheet);
  color: var(--muted-foreground);
  font-size: clamp(0.7rem, 1.8vw, 0.82rem);
  line-height: 1.3;
  text-align: center;
}

.learned > div + div { border-left: 1px solid var(--rule) }
dt { display: flex; align-items: center; justify-content: center; gap: 0.3em; font-size: 1em; text-transform: capitalize }
dd { margin: 0 }
b { color: var(--foreground); font: 700 1.7em / 1.3 var(--font-figures) }
.guess b { color: inherit; font-weight: 400 }

.legs { padding: 0.6rem 0.4rem }
.legs p { margin: 0; color: var(--muted-foreground); font-size: 0.85rem }
