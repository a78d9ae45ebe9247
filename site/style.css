@import "stet/look";

@palette { color: #27549c; gray: warm }

:root {
  --font-size: 15px;
  --font-heading: "Iowan Old Style", Charter, Georgia, "Liberation Serif", serif;
  --radius: 8px;
  --paper: light-dark(#f5f2ec, #12100e);
  --rule: light-dark(#cfc8bb, #514b44);
  --finished-wait: light-dark(#8ea4c8, #6f88b3);
  --night: #14213a;
  --on-night: #f4f1ea;
  --on-night-muted: #a9b5cc;
  --ember: #ff9466;
  --columns: minmax(0, 1fr) minmax(0, 1.1fr);
}

html, body { background: var(--paper); }

.page-width { box-sizing: border-box; max-width: 90rem; margin-inline: auto; padding-inline: clamp(0.75rem, 2vw, 2rem); }
main.page-width { padding-block: 0.8rem 2rem; }

.masthead { padding-block: 1.1rem 0.9rem; background: var(--night); color: var(--on-night); }
.masthead > div { display: grid; grid-template-columns: minmax(0, 23rem) minmax(0, 1fr); gap: 1rem 3rem; }
.masthead h1 { margin: 0; font-size: 1.6rem; letter-spacing: -0.01em; }
.intro { display: grid; align-content: space-between; gap: 0.75rem; }
.intro hgroup p { margin: 0.15rem 0 0; color: var(--on-night-muted); font-size: 0.85rem; line-height: 1.4; }
#headline { margin: 0; line-height: 1.35; }
#headline strong { display: block; font-family: var(--font-heading); font-size: 1.6rem; font-weight: 400; line-height: 1.1; }
#headline b { color: var(--ember); font-size: 3.2rem; }

/* Beside the grid, table_fit.css widens the second column for long releases. */
.panels { display: grid; grid-template-columns: var(--columns); gap: 1rem; align-items: start; }

.panel { min-width: 0; padding: 1rem 1.1rem; border: 1px solid var(--border); border-radius: 12px; background: var(--card); }
.panel tr { --row-background: var(--card); }
.panel > header { margin-bottom: 0.75rem; }
.panel h2 { margin: 0; font-family: var(--font-heading); font-size: 1.3rem; }
.panel > header p { margin: 0.1rem 0 0; color: var(--muted-foreground); font-size: 0.87rem; }

.nothing { margin: 0; padding: 1.25rem; border-radius: var(--radius); background: var(--muted); color: var(--muted-foreground); text-align: center; }
.version { font-variant-numeric: tabular-nums; white-space: nowrap; }

.pip { flex: none; display: inline-block; width: 0.6rem; height: 0.6rem; border-radius: 50%; background: var(--tone); }
[aria-pressed="true"] > .pip { outline: 1.5px solid var(--primary-foreground); }
.severity-critical { --tone: light-dark(#b3202f, #ff6b78); }
.severity-high { --tone: light-dark(#ea7a2c, #ffa05c); }
.severity-medium { --tone: light-dark(#dcb11f, #e8cd5a); }
.severity-low { --tone: light-dark(#8d9bb0, #8d9bb0); }

/* More lost fixes look darker on a light page, and brighter on a dark one. */
.heat-clear { background: light-dark(#e7efe8, #232d29); color: var(--muted-foreground); }
.heat-faint { background: light-dark(#fde7b3, #54401f); color: light-dark(#4a2c00, #ffeac2); }
.heat-warm { background: light-dark(#fbc274, #7f4a1f); color: light-dark(#4a2300, #fff0dc); }
.heat-hot { background: light-dark(#f58f52, #ad4a24); color: light-dark(#3a1300, #fff); }
.heat-burning { background: light-dark(#cb4430, #ee7548); color: light-dark(#fff, #240900); }
.heat-scorching { background: light-dark(#8f1f30, #ffb08c); color: light-dark(#fff, #240900); }

/* The grid stays in view beside the lists that it filters, where the window can hold all of it. */
@media (min-width: 70.01rem) and (min-height: 47rem) {
  .panels > .panel:not(.is-tall) { position: sticky; top: 0.75rem; }
}

@media (max-width: 70rem) {
  :root { --columns: minmax(0, 1fr); }
  .masthead > div { grid-template-columns: minmax(0, 1fr); }
}

@media (max-width: 40rem) {
  .panel { padding-inline: 0.75rem; }
}
