dl { display: grid; grid-template-columns: repeat(3, 1fr); gap: 0.5rem; margin: 0 0 0.6rem; }
dl > div { display: grid; align-content: space-between; padding: 0.5rem 0.75rem; border-radius: var(--radius); background: var(--paper); }
dt { color: var(--muted-foreground); font-size: 0.78rem; font-weight: 400; }
dd { margin: 0; font-family: var(--font-heading); font-size: 1.35rem; font-weight: 700; line-height: 1.25; }

ul { margin: 0 -0.5rem; padding: 0; list-style: none; }
li { margin: 0; }
li + li { border-top: 1px solid var(--border); }

li button { display: grid; grid-template-columns: minmax(0, 1.3fr) minmax(0, 1fr); align-items: center; gap: 0.35rem 1rem; width: 100%; padding: 0.5rem; border-radius: 6px; text-align: start; white-space: normal; }
li button:hover { background: var(--muted); }
li button[aria-pressed="true"] { background: var(--selected); }
.dates { margin: 0.25rem 0.5rem 0.25rem 1.6rem; color: var(--muted-foreground); font-size: 0.78rem; line-height: 1.3; }

.bars { display: grid; grid-template-columns: minmax(1.9rem, auto) minmax(0, 1fr) minmax(6.6rem, auto); column-gap: 0.4rem; }
.wait { display: grid; grid-column: 1 / -1; grid-template-columns: subgrid; align-items: center; gap: 0.4rem; font-size: 0.78rem; line-height: 1.4; }
.version { font-weight: 600; }
.track { border-left: 1px solid var(--rule); }
.bar { display: block; height: 0.55rem; border-radius: 0 3px 3px 0; background: var(--finished-wait); }
.days { color: var(--muted-foreground); white-space: nowrap; }

.is-open .bar { border-radius: 0; background: repeating-linear-gradient(-45deg, var(--destructive) 0 3px, var(--destructive-soft) 3px 6px); }
.is-open .days { color: var(--destructive); font-weight: 600; }

.more { width: 100%; margin-top: 0.25rem; color: var(--primary-text); }

@media (max-width: 40rem) {
  li button { grid-template-columns: minmax(0, 1fr); }
  .bars { padding-left: 1.1rem; }
}
