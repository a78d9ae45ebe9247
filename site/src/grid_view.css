.map { position: relative; }
.scroller { overflow-x: auto; padding: 0 3px 3px 0; }

table {
  width: 100%;
  min-width: 33rem;
  table-layout: fixed;
  border-collapse: separate;
  border-spacing: 0;
  font-size: 0.72rem;
  font-variant-numeric: tabular-nums;
}

th, td { height: auto; padding: 1px; border: 0; background: none; text-align: center; vertical-align: middle; }
tr:hover { background: none; }
.corner { width: 3.2rem; }

/* A little air between lines makes each pair of them read as a block. */
.starts-line { position: relative; }
.starts-line::before { content: ""; position: absolute; inset: 0 auto 0 -0.5px; border-left: 1px solid var(--rule); }
tbody tr:first-child > * { border-top: 1px solid var(--rule); }

.line { color: var(--foreground); font-weight: 650; font-size: 0.75rem; white-space: nowrap; }
.line.from span { display: inline-block; writing-mode: vertical-rl; rotate: 180deg; vertical-align: middle; }
.line.to { padding-bottom: 2px; }
.patch { color: var(--muted-foreground); font-weight: 500; font-size: inherit; }
.patch.unpublished { opacity: 0.4; }

.square {
  position: relative;
  display: grid;
  place-items: center;
  width: 100%;
  aspect-ratio: 1;
  border-radius: 3px;
  font-weight: 600;
  line-height: 1;
  transition: background-color 150ms;
}

.square.unpublished { border: 1px dashed var(--border); }

.has-customers { box-shadow: inset 0 0 0 2px var(--foreground); font-weight: 800; }

.legend {
  position: absolute;
  top: 67%;
  left: 4.5rem;
  display: grid;
  gap: 0.3rem;
  color: var(--muted-foreground);
  font-size: 0.75rem;
}

.legend p { display: flex; align-items: center; gap: 0.4rem; margin: 0; }
.legend p .square { width: 1rem; }
.scale { display: flex; gap: 2px; }
.scale .square { width: 2rem; height: 1.2rem; aspect-ratio: auto; font-size: 0.68rem; }

@media (max-width: 40rem) {
  .legend { position: static; padding: 0.75rem 0 0; }
}
