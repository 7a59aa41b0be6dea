.editor {
  --code-min-height: 14rem;
  --code-max-height: 24rem;

  display: grid;
  flex: 1;
  grid-template: auto 1fr auto / minmax(0, 1fr);
  gap: 1rem 2rem;
  padding-top: 0.5rem;
}

h1, h2, p { margin: 0 }
h2 { font-size: 1.2rem }

.units { display: grid; grid-template-columns: 1fr 1fr; gap: 0.75rem }
.help { margin: 0; padding-left: 1.1rem; color: var(--muted-foreground); font-size: 0.88rem }
.help b { color: var(--foreground) }

.preview { padding: 1rem; border: 1px solid var(--rule); border-radius: 1rem; background: var(--sheet) }
.alert { overflow-wrap: anywhere }
.doubts { display: grid; grid-template-columns: minmax(0, 1fr); gap: 0.15rem; font-size: 0.88rem }
.doubts .advice { margin-top: 0.4rem; font-weight: 600 }
ol { display: grid; gap: 0.6rem; margin: 0; padding: 0 }
ol li { display: grid; grid-template-columns: auto minmax(0, 1fr) auto; align-items: center; gap: 0.7rem; margin: 0 }
ol strong { display: block; line-height: 1.2; overflow-wrap: anywhere }
small { color: var(--muted-foreground); font-size: 0.8rem }

footer {
  position: sticky;
  bottom: 0;
  z-index: 3;
  display: flex;
  justify-content: end;
  gap: 0.6rem;
  padding: 0.7rem 0;
  border-top: 1px solid var(--rule);
  background: var(--paper);
}

footer button { min-height: 3rem; padding-inline: 1.4rem }

@media (width >= 60rem) {
  .editor { grid-template: 1fr auto / minmax(0, 1fr) 27rem }
  .preview { overflow-y: auto; contain: size }
  footer { grid-column: span 2 }
}
