.fix { display: grid; grid-template-columns: auto minmax(0, 1fr); align-items: baseline; column-gap: 0.5rem; line-height: 1.35; overflow-wrap: anywhere; }
.title { font-size: 0.92rem; font-weight: 550; }
small { grid-column: 2; color: var(--muted-foreground); font-size: 0.78rem; font-weight: 400; }
