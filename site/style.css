@import "stet/look";

@palette { color: #a8431a; gray: warm; buttons: ink }

:root {
  --radius: 0.7rem;
  --font-size: 1rem;
  --font-heading: "Iowan Old Style", Charter, Georgia, "Liberation Serif", serif;
  --font-figures: "DIN Alternate", Bahnschrift, Roboto, "Liberation Sans", sans-serif;

  --paper: light-dark(#f4ecdc, #171513);
  --sheet: light-dark(#fffcf5, #211e1b);
  --button: light-dark(#ebdfc6, #38322c);
  --button-hover: light-dark(#e1d2b4, #453d34);
  --rule: light-dark(#ddd0b8, #3b352e);
  --water: light-dark(#075a7d, #7fcdf0);
  --water-soft: light-dark(#dceef5, #132a35);
  --shelter: light-dark(#96380f, #f7ab78);
  --shelter-soft: light-dark(#fbe5cf, #362115);

  /* The panorama's landscape. */
  --sky: light-dark(#b5d9ea, #1c3648);
  --horizon: light-dark(#fbf1dc, #4a4a48);
  --ridge: light-dark(#7e93b229, #0c141e40);
  --ground: light-dark(#dcbd88, #2e251a);
  --stratum: light-dark(#8d6b3814, #00000026);
  --road: light-dark(#8d6b38, #a98d5f);
  --ground-ink: light-dark(#43310f, #cbb791);
}

body {
  background: var(--paper);
  font-variant-numeric: tabular-nums;
}

/* Ordinary buttons take the paper's color, in place of the look's gray. */
:where(button:not(.primary, .danger, .ghost, .link, .plain, [role], .toasts *)) {
  background: var(--button);

  &:where(:hover:enabled) { background: var(--button-hover) }
}

/* The two answers, which have to be read at a glance from the saddle. */
.answers {
  display: grid;
  grid-template-columns: repeat(auto-fit, minmax(min(19rem, 100%), 1fr));
  gap: 0.75rem;
}

.answer {
  display: flex;
  flex-direction: column;
  gap: 0.3rem;
  padding: 0.7rem 1rem 0.8rem;
  border: 1px solid color-mix(in srgb, var(--tone) 22%, transparent);
  border-radius: 1rem;
  overflow-wrap: anywhere;

  &.water { --tone: var(--water); --drum: #0a6d96; background: var(--water-soft) }
  &.shelter { --tone: var(--shelter); background: var(--shelter-soft) }

  header { display: flex; align-items: center; gap: 0.6rem; min-height: 2.25rem }
  h2 { margin: 0; display: flex; align-items: center; gap: 0.4rem; color: var(--tone) }
  h2 { font: 700 0.8rem var(--font-sans); letter-spacing: 0.09em; text-transform: uppercase }
  input { width: auto; background: var(--sheet); font-weight: 700 }
  p { margin: 0 }

  .place { font: 700 1.55rem / 1.15 var(--font-heading) }
  .figure { display: flex; flex-wrap: wrap; align-items: baseline; gap: 0 0.6rem; font-size: 2.7rem }
  .figure strong { font: 700 1em / 1.38 var(--font-figures); letter-spacing: -0.02em }
  .figure small { color: var(--tone); font-size: 0.95rem; font-weight: 600 }
  .caution, .waterless { color: var(--destructive); font-weight: 600 }

  .aside {
    margin-top: auto;
    padding-top: 0.4rem;
    border-top: 1px dashed color-mix(in srgb, var(--tone) 35%, transparent);
    font-size: 0.88rem;
  }
}

@media (width < 40rem) {
  .answer.water header { min-height: 1.4rem }
}

/* A landmark's icon, in the list and on the profile. */
.node {
  display: grid;
  place-items: center;
  width: 2.2em;
  height: 2.2em;
  border: 1.5px solid var(--input);
  border-radius: 50%;
  background: var(--sheet);
  color: var(--muted-foreground);

  svg { width: 1.15em; height: 1.15em }
  &[data-tone="water"] { border-color: var(--water); background: var(--water); color: var(--sheet) }
  &[data-tone="shelter"] { border-color: var(--shelter); background: var(--shelter); color: var(--sheet) }
}

/* On a phone it sits at the top, clear of the keyboard. Its buttons suit a gloved thumb. */
.entry-sheet {
  width: min(27rem, 100vw - 1.5rem);
  margin-top: clamp(0.75rem, 100vw - 30rem, 16vh);
  background: var(--sheet);

  h2 { font-size: 1.5rem; overflow-wrap: anywhere }
  p { margin: 0 }
  button:not(.link) { min-height: 3.2rem; font-size: 1.05rem }
  footer { display: flex; gap: 0.6rem }
  footer button { flex: 1 }
  .link { justify-self: start }
  .reading { height: auto; padding: 0.3rem; font: 700 2.6rem var(--font-figures); text-align: center }
}

@media (width < 60rem) {
  /* The dock covers the bottom of the screen. */
  .roadbook * { scroll-margin-bottom: 11rem }
  .dock { anchor-name: --dock }
  .toasts { --toasts-inset: auto 0.75rem var(--toasts-bottom) auto; --toasts-bottom: 10.25rem }

  /* It's taller during a stop. A browser that can't measure it allows for the longest status. */
  .toasts.during-stop {
    --toasts-bottom: 17rem;

    @supports (bottom: anchor-size(--dock height)) {
      --toasts-bottom: calc(anchor-size(--dock height, 16.5rem) + 0.5rem);
    }
  }

  /* That high, they'd cover a sheet's buttons. The dock's own can't be pressed while one is open. */
  :modal .toasts.during-stop { --toasts-bottom: 0.5rem }
}
