.choices { display: grid; gap: 0; min-width: 0; margin: 0; padding: 0; border: 0 }
legend { margin-bottom: 0.25rem; padding: 0; font: 700 1.1rem var(--font-heading) }

.choice { display: flex; border-radius: var(--radius) }
.chosen { background: var(--shelter-soft) }

label {
  display: flex;
  align-items: center;
  gap: 0.8rem;
  min-height: 3.2rem;
  margin: 0;
  padding: 0.3rem 0.5rem;
}

.sleep { flex: 1; min-width: 0 }
.rest { flex: none; gap: 0.5rem; font-size: 0.9rem }
input { flex: none; width: 1.4rem; height: 1.4rem; margin: 0 }
span { display: grid; line-height: 1.3 }
small { color: var(--muted-foreground); font-size: 0.8rem; font-weight: 400 }
