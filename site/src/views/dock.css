.dock {
  display: grid;
  gap: 0.45rem;
  padding: 0.5rem 0.75rem max(0.6rem, env(safe-area-inset-bottom));
  border-top: 1px solid var(--rule);
  background: var(--sheet);
}

p { margin: 0; color: var(--muted-foreground); font-size: 0.82rem; text-align: center }
.notable { color: var(--shelter); font-weight: 700 }

.lead, .marks { display: flex; gap: 0.45rem }
.marks button { flex: 1 1 auto; min-height: 2.9rem; padding-inline: 0.4rem }

.big {
  flex: 1;
  min-width: 0;
  height: auto;
  min-height: 3.6rem;
  padding: 0.3rem 1rem;
  font-size: 1.15rem;
  font-weight: 700;
  line-height: 1.15;
  white-space: normal;
  overflow-wrap: anywhere;
}

.big > span { display: grid; flex: 1; text-align: start }
.big small { color: inherit; font-size: 0.8rem; font-weight: 400 }
.big > small { font-size: 1rem; white-space: nowrap }

.tile { flex-direction: column; gap: 0.1rem; width: 4.2rem; height: auto; font-size: 0.85rem }
.called-for { border-color: var(--shelter); background: var(--shelter); color: var(--sheet) }

@media (width >= 60rem) {
  .dock { padding: 0.7rem 0.9rem 0.9rem; border: 1px solid var(--rule); border-radius: 1rem }
}

@media print {
  .dock { display: none }
}
