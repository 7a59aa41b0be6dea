.load, .need { display: grid; grid-template-columns: auto minmax(0, 1fr); gap: 0 0.4rem; margin: 0 }
:is(.load, .need) > :global(svg) { margin-top: 0.15em; color: var(--water) }
span { grid-column: 2 }
b { white-space: nowrap }
strong { grid-column: 2; color: var(--destructive); font-weight: 600 }
