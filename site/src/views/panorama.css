.panorama {
  position: relative;
  flex: 1;
  min-height: 14rem;
  overflow: hidden;
  isolation: isolate;
  border-radius: 1rem;
  background: linear-gradient(var(--sky), var(--horizon) 75%);
  print-color-adjust: exact;
}

.panorama > * { position: absolute }
svg { width: 100%; height: 100% }

.ridge { fill: var(--ridge) }
.ground { fill: var(--ground) }

.stratum { fill: var(--stratum) }

.road {
  fill: none;
  stroke: var(--road);
  stroke-width: 2;
  stroke-linejoin: round;
  stroke-linecap: round;
  vector-effect: non-scaling-stroke;
}

.ridden { stroke: var(--foreground); stroke-width: 4 }

/* Night falls on the part of the route that she won't reach today. */
.dusk {
  inset-block: 0;
  right: 0;
  border-left: 2px dashed #fff;
  background:
    radial-gradient(circle at 30% 25%, #fff 0.8px, #0000 1.4px) 0 0 / 113px 97px,
    radial-gradient(circle at 12% 80%, #fffc 0.7px, #0000 1.3px) 0 0 / 71px 149px,
    radial-gradient(circle at 75% 70%, #fffa 0.6px, #0000 1.2px) 0 0 / 47px 83px,
    linear-gradient(#232a55e6, #6b4d7cd9 55%, #e9935ccc 85%);
}

.dusk span {
  position: absolute;
  top: 0.5rem;
  right: calc(100% + 0.5rem);
  display: flex;
  align-items: center;
  gap: 0.3rem;
  font-size: 0.8rem;
  font-weight: 700;
  white-space: nowrap;
}

.dusk.early span { right: auto; left: 0.5rem; color: #fff }

.tick, .legend { color: var(--ground-ink); font-size: 0.72rem; line-height: 1 }
.tick { bottom: 1.35rem; translate: -50% }
.legend { inset: auto 0 0.35rem; text-align: center }

.pin {
  width: 7px;
  height: 7px;
  border: 1.5px solid var(--foreground);
  border-radius: 50%;
  background: var(--sheet);
  translate: -50% -50%;
}

.pin > span { position: absolute; bottom: 0.7rem; left: 50%; translate: -50% }
.pin .node { font-size: clamp(0.55rem, 1.6vw, 0.8rem) }

/* Where signs crowd together, water and shelter go in front of the names of passes. */
.pin:has(.node), .rider { z-index: 1 }
.pin.faded { opacity: 0.35 }

.name {
  padding: 0 0.4rem;
  border-radius: 1rem;
  background: color-mix(in srgb, var(--sheet) 80%, transparent);
  font: italic 0.85rem / 1.4 var(--font-heading);
  white-space: nowrap;
}

@media (width < 40rem) {
  .name { display: none }
}

.rider {
  display: grid;
  place-items: center;
  width: 2rem;
  height: 2rem;
  border: 2px solid var(--sheet);
  border-radius: 50%;
  background: var(--foreground);
  color: var(--sheet);
  translate: -50% -20%;
}

@media (prefers-reduced-motion: no-preference) {
  .rider, .dusk { transition: left 0.6s, top 0.6s }
}
