.earlier {
  width: 100%;
  color: var(--muted-foreground);
}

.route {
  margin: 0;
  padding: 0;
  list-style: none;
  outline: none;
}

li {
  position: relative;
  display: grid;
  grid-template-columns: minmax(0, 1fr) 2.75rem;
  align-items: center;
  margin: 0;
}

/* The road runs through the icons, dotted until she has ridden it. */
li::before {
  content: "";
  position: absolute;
  inset: 0 auto 0 calc(1.6rem - 1px);
  border-left: 2px dotted var(--input);
}

li:is([data-standing="matched"], [data-standing="unseen"])::before {
  border-left: 2px solid var(--foreground);
}

li:first-child::before { top: 50% }
li:last-child::before { bottom: 50% }

.landmark {
  position: relative;
  display: grid;
  grid-template-columns: 2.2rem minmax(0, 1fr) auto;
  align-items: center;
  gap: 0.7rem;
  min-height: 3.6rem;
  padding: 0.4rem 0.5rem;
  border-radius: var(--radius);
  text-align: start;
}

.landmark:hover { background: color-mix(in srgb, var(--rule) 35%, transparent) }

.about, .when { display: grid; line-height: 1.3 }
.about { overflow-wrap: anywhere }
.when { justify-items: end; white-space: nowrap }
.when b { font-family: var(--font-figures); font-size: 1.05rem }
small { color: var(--muted-foreground); font-size: 0.8rem }

.end-mark { display: grid; place-items: center; color: var(--success) }
.end-mark button { width: 2.75rem; height: 2.75rem; color: var(--muted-foreground) }

[data-standing="ahead"] .when b { font-weight: 400 }
[data-standing="skipped"] strong { text-decoration: line-through }
:is([data-standing="skipped"], [data-standing="unseen"]) strong { color: var(--muted-foreground) }
