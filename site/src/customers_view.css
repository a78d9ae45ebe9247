footer { display: flex; flex-wrap: wrap; align-items: center; justify-content: space-between; gap: 0.5rem; margin-top: 0.6rem; }
footer p { margin: 0 auto 0 0; color: var(--muted-foreground); font-size: 0.87rem; }
.title { display: flex; flex-wrap: wrap; align-items: center; justify-content: space-between; gap: 0.25rem 1rem; margin-bottom: 0.2rem; }
.title :global(input) { width: 12.5rem; height: 2rem; min-height: 0; font-size: 0.87rem; }
.name { color: var(--primary-text); font-weight: 600; text-align: start; white-space: normal; overflow-wrap: anywhere; }
.worst { display: inline-flex; align-items: center; gap: 0.4rem; }
.success, .warning { font-weight: 650; }
.mark { margin-inline-start: 0.2em; }
#mark-key { display: flex; align-items: baseline; gap: 0.4rem; margin: 0.6rem 0 0; font-size: 0.87rem; }
#mark-key :global(svg) { flex: none; translate: 0 0.15em; color: var(--warning); }
