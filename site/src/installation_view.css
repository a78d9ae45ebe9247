.facts { margin: 0; color: var(--muted-foreground); }
.facts b { color: var(--foreground); }
h4 { margin: 0; font-size: 0.95rem; }

.verdict { display: grid; grid-template-columns: auto minmax(0, 1fr); align-items: center; gap: 0.1rem 0.6rem; padding: 0.8rem 1rem; border-radius: 10px; background: var(--destructive-soft); color: var(--destructive); font-size: 1.25rem; }
.verdict.is-safe { background: var(--success-soft); color: var(--success); }
.verdict h4 { color: inherit; font-family: var(--font-heading); font-size: 1.35rem; }
.verdict p { grid-column: 2; margin: 0; color: var(--foreground); font-size: 0.92rem; }

.warning { display: grid; grid-template-columns: auto minmax(0, 1fr); gap: 0.5rem 0.6rem; padding: 0.8rem 1rem; border: 1px solid var(--warning); border-radius: 10px; background: var(--warning-soft); color: var(--warning); font-size: 1.25rem; }
.warning p, .warning ul { grid-column: 2; margin: 0; color: var(--foreground); font-size: 0.92rem; }
.warning strong { display: block; color: var(--warning); font-size: 1.05rem; }

.road { display: grid; gap: 0.6rem; }
.hint { margin: 0; color: var(--muted-foreground); font-size: 0.82rem; }
.stretch { display: flex; flex-wrap: wrap; gap: 0.6rem 0.35rem; }

.stop { position: relative; display: grid; justify-items: center; gap: 0; width: 4.4rem; padding: 0.45rem 0 0.3rem; border-radius: 6px; font-size: 0.87rem; line-height: 1.2; }
.stop small { color: inherit; font-size: 0.72rem; }
.stop.heat-clear { color: var(--success); }
.stop.is-recommended { background: var(--success); color: var(--card); }
.stop:hover { box-shadow: 0 0 0 2px var(--primary); }
.stop[aria-pressed="true"] { box-shadow: 0 0 0 1px var(--card), 0 0 0 3px var(--primary); }
.flag { position: absolute; top: -0.5rem; padding: 1px 0.35rem; border-radius: 1rem; background: var(--foreground); color: var(--card); font-size: 0.62rem; font-weight: 650; }

ul { display: grid; gap: 0.5rem; margin: 0.5rem 0 0; padding: 0; list-style: none; }
li { margin: 0; }

@media (max-width: 40rem) {
  .stop { width: 3.5rem; }
  .verdict h4 { font-size: 1.2rem; }
}
