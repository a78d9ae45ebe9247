.timeline { min-width: 0; color-scheme: dark; }

.controls { display: flex; flex-wrap: wrap; align-items: center; gap: 0.5rem; margin-bottom: 0.6rem; }
.controls p { flex: 1 1 16rem; margin: 0; color: var(--on-night-muted); font-size: 0.82rem; }

.play, .date-field input { min-height: 2.1rem; height: 2.1rem; border: 1px solid #ffffff55; background: #ffffff12; color: var(--on-night); }
.play { width: 5.75rem; }
.play:hover { background: #ffffff2a; }
.date-field { position: relative; }
.date-field small { position: absolute; z-index: 2; top: 110%; right: 0; width: max-content; padding: 0.3rem 0.6rem; border-radius: 6px; background: var(--ember); color: var(--night); }

/* A release on the first or last day hangs over the track's end by half its width. */
.track {
  --overhang: calc(var(--patch-length) * 0.2rem + 0.3rem);
  position: relative;
  margin-left: calc(var(--tick-length) * 0.4rem + var(--overhang));
  margin-right: max(0rem, var(--overhang) - 0.7rem);
  color: var(--on-night-muted);
  font-size: 0.7rem;
  line-height: 1;
}

.track:has(:focus-visible) { outline: 2px solid var(--on-night); outline-offset: 4px; border-radius: 2px; }
.tick { position: absolute; right: calc(100% + var(--overhang)); }
.tick.top { top: -0.3em; }
.tick.bottom { bottom: -0.2em; }

.chart { position: relative; height: 3.6rem; margin-bottom: 0.45rem; }
.chart svg { display: block; width: 100%; height: 100%; overflow: visible; }
.everyone { fill: #ffffff1c; }
.area { fill: var(--ember); fill-opacity: 0.35; }
.edge { fill: none; stroke: var(--ember); stroke-width: 1.5; vector-effect: non-scaling-stroke; }

.lane { position: relative; display: flex; align-items: center; height: 1rem; }
.lane::before { content: ""; flex: 1; border-top: 1px solid #ffffff26; }
.lane .tick { color: var(--on-night); font-weight: 600; }

.spot { position: absolute; top: 0; max-width: 0.5rem; height: 100%; container-type: inline-size; white-space: nowrap; }

.release { position: absolute; top: 50%; translate: -50% -50%; padding: 1px 4px; border-radius: 1rem; background: var(--night); box-shadow: 0 0 0 1px #ffffff66; font-size: 0.66rem; }
.release.is-out { background: #c8d6f0; box-shadow: none; color: var(--night); font-weight: 700; }

.months { position: relative; height: 1.2rem; }
.month { position: absolute; bottom: 0; padding: 0.3rem 0 0 0.25rem; border-left: 1px solid #ffffff40; }

/* A release with no room for its number is a dot. */
@container (width < 0.46rem) {
  .if-room { display: none; }
  .release { padding: 2.5px; }
}

.future { position: absolute; inset: -0.2rem -2px 1.1rem; border-left: 2px solid var(--on-night); background: color-mix(in srgb, var(--night) 55%, transparent); }
.future::before { content: ""; position: absolute; top: -6px; left: -7px; width: 12px; height: 12px; border-radius: 50%; background: var(--on-night); }

/* The slider lies unseen over the chart. It sticks out by half its thumb, so that the two line up. */
input[type="range"] { position: absolute; inset: -0.6rem -8px 0; width: calc(100% + 16px); max-width: none; height: calc(100% + 0.6rem); margin: 0; padding: 0; opacity: 0; cursor: ew-resize; appearance: none; touch-action: pan-y; }
input[type="range"]::-webkit-slider-thumb { appearance: none; width: 16px; height: 9rem; margin: 0; border: 0; }
input[type="range"]::-moz-range-thumb { width: 16px; height: 9rem; border: 0; }
