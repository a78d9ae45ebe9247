.filters { display: grid; grid-template-columns: var(--columns); gap: 0.6rem 1rem; margin-bottom: 0.9rem; }
.choices { display: flex; flex-wrap: wrap; align-content: start; gap: 0.3rem; }
.choices small { width: 100%; color: var(--muted-foreground); font-size: 0.78rem; line-height: 1.1; }

.choice, .picked { max-width: 100%; white-space: normal; overflow-wrap: anywhere; min-height: 2rem; height: auto; padding: 0 0.6rem; gap: 0.3rem; border-radius: 1rem; font-size: 0.87rem; box-shadow: none; }
.choice { border: 1px solid var(--rule); background: var(--card); color: var(--foreground); }
.choice:hover { border-color: var(--primary); }
.choice b { flex: none; min-width: 2ch; font-variant-numeric: tabular-nums; }
.choice.is-empty { color: var(--muted-foreground); }
.choice[aria-pressed="true"] { border-color: var(--primary); background: var(--primary); color: var(--primary-foreground); }

.active { display: flex; flex-wrap: wrap; align-items: center; gap: 0.35rem 0.5rem; min-height: 1.75rem; font-size: 0.87rem; outline: none; }
.active p { margin: 0; }
.picked { min-height: 1.75rem; border: 0; background: var(--selected); color: var(--primary-text); font-weight: 600; }

@media (max-width: 40rem) {
  .choice { padding: 0 0.45rem; font-size: 0.82rem; }
}
