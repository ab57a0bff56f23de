.heat { display: grid; gap: 0.5rem; }

.scale { position: relative; height: var(--heat-height, 5.25rem); margin: 1.4rem 0.75rem 0.25rem; }

/* Each stop is centered on its own place, so the row overhangs by half a stop at each end. */
.stops { position: absolute; inset: 0 calc(-50% / max(var(--last), 40)); display: flex; align-items: end; }

.stops i {
  --color: color-mix(in oklab, var(--rich) calc(var(--heat) * var(--heat) * 100%), var(--poor));
  position: relative;
  flex: 1;
  height: calc(1.4rem + var(--heat) * (100% - 1.4rem));
  background: linear-gradient(var(--color), var(--color)) top / 70% calc(100% - 1.15rem) no-repeat;
}

/* These make up the track, and overlap a little so that no seams show. */
.stops i::after { content: ""; position: absolute; inset: auto -0.5px 0; height: 1rem; background: var(--color); }

.best {
  position: absolute;
  bottom: 100%;
  translate: -50% -0.15rem;
  color: var(--rich);
  font-size: 0.75rem;
  font-weight: 700;
  line-height: 1;
}

.best::after { content: ""; display: block; width: 0; margin: 2px auto -4px; border: 4px solid transparent; border-top: 5px solid; }

.thumb { position: absolute; top: 0; bottom: 0; width: 2px; translate: -50%; background: var(--foreground); }

.thumb::after {
  content: "";
  position: absolute;
  bottom: -0.35rem;
  left: 50%;
  box-sizing: border-box;
  width: 1.7rem;
  height: 1.7rem;
  translate: -50%;
  background: var(--card);
  border: 3px solid var(--foreground);
  border-radius: 50%;
  box-shadow: 0 1px 4px #0005;
}

.scale:has(:global(:focus-visible)) .thumb::after { outline: 3px solid var(--ring); outline-offset: 2px; }

/* The browser's own slider lies unseen over the drawing, and gives it its keys and its touch. */
.scale :global(input) {
  position: absolute;
  inset: 0 -0.85rem -0.35rem;
  width: calc(100% + 1.7rem);
  max-width: none;
  height: calc(100% + 0.35rem);
  margin: 0;
  padding: 0;
  appearance: none;
  opacity: 0;
  cursor: ew-resize;
}

.scale :global(input)::-webkit-slider-thumb { appearance: none; width: 1.7rem; height: var(--heat-height, 5.25rem); }
.scale :global(input)::-moz-range-thumb { width: 1.7rem; height: 100%; border: 0; }

.ends { display: flex; justify-content: space-between; gap: 0.5rem; color: var(--muted-foreground); font-size: 0.75rem; white-space: nowrap; }
.legend { display: flex; align-items: center; gap: 0.4rem; }
.legend i { width: clamp(1.5rem, 4vw, 4rem); height: 0.5rem; border-radius: 1rem; background: linear-gradient(to right in oklab, var(--poor), 70%, var(--rich)); }
