.log { padding: 0.6rem 0.4rem }

dl { display: flex; flex-wrap: wrap; justify-content: space-around; gap: 0.5rem 1rem; margin: 0; text-align: center }
dt { color: var(--muted-foreground); font-size: 0.8rem }
dd { margin: 0; font: 700 1.2rem var(--font-figures) }

button { margin-right: -0.5rem; padding-inline: 0.5rem }
