.days { padding: 0.6rem 0.4rem; overflow-wrap: anywhere }
p { margin: 0 }
ol { display: grid; gap: 0.6rem; margin: 0; padding: 0; list-style: none }
b { font-family: var(--font-figures) }

.notice { padding: 0.6rem 0.8rem; border-radius: var(--radius); background: var(--paper) }
.warn { background: var(--shelter-soft); color: var(--shelter); font-weight: 600 }

.day {
  display: grid;
  gap: 0.35rem;
  margin: 0;
  padding: 0.6rem 0.8rem 0.7rem;
  border: 1px solid var(--rule);
  border-radius: var(--radius);
}

.resting { border-style: dashed; border-color: var(--shelter) }
.resting .arrival strong { color: var(--shelter) }

header { display: flex; align-items: baseline; gap: 0.6rem }
h3 { margin: 0; font: 700 0.8rem var(--font-sans); letter-spacing: 0.09em; text-transform: uppercase }
small { color: var(--muted-foreground); font-size: 0.85rem }
.distance { margin-inline-start: auto; font-size: 1.15rem }

.night { display: flex; flex-wrap: wrap; align-items: center; gap: 0.3rem 0.4rem }
.night strong { flex-basis: 100%; font: 700 1.35rem / 1.15 var(--font-heading) }

.tag {
  display: inline-flex;
  align-items: center;
  gap: 0.25rem;
  padding: 0.1rem 0.5rem;
  border-radius: 1rem;
  background: var(--paper);
  font-size: 0.85rem;
  font-weight: 600;
}

.roof { background: var(--shelter-soft); color: var(--shelter) }
.wet { background: var(--water-soft); color: var(--water) }
.dry { color: var(--destructive) }

.arrival { display: flex; flex-wrap: wrap; justify-content: space-between; gap: 0 1rem }

ul {
  display: grid;
  gap: 0.25rem;
  margin: 0;
  padding: 0.45rem 0 0;
  border-top: 1px dashed var(--rule);
  list-style: none;
}

ul > li { margin: 0 }
