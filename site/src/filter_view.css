.filters { display: flex; flex-wrap: wrap; gap: 0.5rem 1.5rem; justify-content: space-between; margin-bottom: 0.9rem; }
.choices { display: flex; flex-wrap: wrap; gap: 0.35rem; }

.choice, .picked { min-height: 2rem; height: auto; padding: 0 0.7rem; gap: 0.35rem; border-radius: 1rem; font-size: 0.87rem; box-shadow: none; }
.choice { border: 1px solid var(--rule); background: var(--card); color: var(--foreground); }
.choice:hover { border-color: var(--primary); }
.choice b { min-width: 2ch; font-variant-numeric: tabular-nums; }
.choice.is-empty { color: var(--muted-foreground); }
.choice[aria-pressed="true"] { border-color: var(--primary); background: var(--primary); color: var(--primary-foreground); }

.active { display: flex; flex-wrap: wrap; align-items: center; gap: 0.35rem 0.5rem; min-height: 1.75rem; font-size: 0.87rem; outline: none; }
.active p { margin: 0; }
.picked { min-height: 1.75rem; border: 0; background: var(--selected); color: var(--primary-text); font-weight: 600; }
