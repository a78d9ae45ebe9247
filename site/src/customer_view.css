.customer { width: min(38rem, 100vw); max-width: 100vw; overflow-wrap: anywhere; }
header { display: flex; flex-wrap: nowrap; align-items: start; justify-content: space-between; gap: 1rem; }
h2 { margin: 0; font-family: var(--font-heading); font-size: 1.7rem; }
header p { margin: 0; color: var(--muted-foreground); font-size: 0.87rem; }
section { display: grid; gap: 0.75rem; margin-top: 1.1rem; padding-top: 1rem; border-top: 1px solid var(--border); }
h3 { display: flex; align-items: center; gap: 0.6rem; margin: 0 0 -0.5rem; font-size: 1.1rem; }
