.settings { display: grid; gap: 0.5rem; min-width: 0; margin: 0; padding: 0; border: 0 }
legend { margin-bottom: 0.5rem; padding: 0; font: 700 1.1rem var(--font-heading) }
label { display: grid; grid-template-columns: minmax(0, 1fr) 8.5rem; align-items: center; margin: 0 }
input { grid-column: 2; min-height: 2.75rem; font-size: 1rem }
p { margin: 0; font-size: 0.9rem; font-weight: 600 }
