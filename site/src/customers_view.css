footer { display: flex; flex-wrap: wrap; align-items: center; justify-content: space-between; gap: 0.5rem; margin-top: 0.6rem; }
footer p { margin: 0; color: var(--muted-foreground); font-size: 0.87rem; }
.name { font-weight: 600; }
.worst { display: inline-flex; align-items: center; gap: 0.4rem; }
.success { font-weight: 650; }
