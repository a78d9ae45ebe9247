.map { --corner: max(3.2rem, var(--patch-digits) * 1.1rem + 0.6rem); position: relative; container-type: inline-size; }

/* The losses are all on the right, so a wide grid starts scrolled that way, under its row headings.
   A browser doesn't scroll to a focused square that's partly in view, so each side allows for one. */
.scroller { overflow-x: auto; padding: 0 3px 3px 0; direction: rtl; scroll-padding-left: calc(var(--corner) + 1.5rem); scroll-padding-right: 1.5rem; }
.corner, tbody th { position: sticky; left: 0; z-index: 2; background: var(--card); }
tbody .patch { left: calc(var(--corner) / 2); }

table {
  width: 100%;
  min-width: calc(max(3.2rem, var(--corner)) + var(--column-count) * (var(--digits) * 0.528rem));
  max-width: calc(var(--corner) + var(--column-count) * 5rem);
  margin-right: auto;
  direction: ltr;
  table-layout: fixed;
  border-collapse: separate;
  border-spacing: 0;
  font-size: 0.72rem;
  font-variant-numeric: tabular-nums;
}

th, td { height: auto; padding: 1px; border: 0; background: none; text-align: center; vertical-align: middle; }
tr:hover { background: none; }
.corner { width: var(--corner); }

/* A little air between lines makes each pair of them read as a block. */
.starts-line { position: relative; }
.starts-line::before { content: ""; position: absolute; inset: 0 auto 0 -0.5px; border-left: 1px solid var(--rule); }
tbody tr:first-child > * { border-top: 1px solid var(--rule); }

.line { color: var(--foreground); font-weight: 650; font-size: 0.75rem; white-space: nowrap; }
.line.from span { display: inline-block; padding-inline: 0.2rem; writing-mode: vertical-rl; rotate: 180deg; vertical-align: middle; }
.line.to { padding-bottom: 2px; vertical-align: bottom; }
.line.to div { container-type: inline-size; }

/* A line that has too few columns for its heading has it on end. */
@container (width < 3rem) {
  .line.to span { display: inline-block; line-height: 1.2; writing-mode: vertical-rl; rotate: 180deg; }
}

.patch { color: var(--muted-foreground); font-weight: 500; font-size: inherit; }
.patch button { display: block; width: 100%; min-height: 0; padding: 0.1rem 0; border-radius: 3px; color: inherit; font: inherit; text-align: center; }
.patch button:hover:enabled { background: var(--selected); }
.patch button:disabled { opacity: 0.4; }
.patch.is-marked button:enabled { background: var(--primary); color: var(--primary-foreground); }

.square {
  position: relative;
  display: grid;
  place-items: center;
  width: 100%;
  max-height: 1.5rem;
  aspect-ratio: 1;
  border-radius: 3px;
  font-weight: 600;
  line-height: 1;
  transition: background-color 150ms, opacity 150ms;
}

/* Thousands of squares that fade at once freeze the tab for seconds. */
.is-tall .square { transition: none; }

button.square { min-height: 0; padding: 0; font-size: inherit; }
button.square:hover { z-index: 1; outline: 2px solid var(--primary); opacity: 1; }
button.square[aria-pressed="true"] { z-index: 1; outline: 3px solid var(--primary); outline-offset: 1px; }
.is-dimmed { opacity: 0.55; }

.square.unpublished { border: 1px dashed color-mix(in srgb, var(--rule) 70%, transparent); }

.has-customers { box-shadow: inset 0 0 0 2px var(--foreground); font-weight: 800; }

.legend {
  display: grid;
  gap: 0.3rem;
  padding-top: 0.75rem;
  color: var(--muted-foreground);
  font-size: 0.75rem;
  pointer-events: none;
}

.legend p { display: flex; align-items: center; gap: 0.4rem; margin: 0; }
.legend p .square { flex: none; width: 1rem; }
.legend #picked-square { color: var(--primary-text); font-weight: 650; }
.scale { display: flex; flex-wrap: wrap; align-items: center; gap: 2px; }
.scale .caption { margin-left: 0.3rem; }
.scale .square { width: 2rem; height: 1.2rem; aspect-ratio: auto; font-size: 0.68rem; }

/* The legend moves into the sample's empty corner where that has room. The squares in its rows are
   in the last 9 of the 23 columns, so its words wrap before they reach those, whatever the font. */
@media (min-width: 40.01rem) {
  @container (min-width: 33rem) {
    .has-corner .legend { position: absolute; top: 66.5%; left: 4.5rem; right: calc((100% - 3.2rem) * 9 / 23 + 0.4rem); padding-top: 0; }
  }
}

@media (max-width: 40rem) {
  .map { --corner: max(2.8rem, var(--patch-digits) * 1rem + 0.6rem); }
  table { font-size: 0.64rem; }
  .has-customers { box-shadow: inset 0 0 0 1.5px var(--foreground); }
}
