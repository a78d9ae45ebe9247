import ./fixes { Fix }

// A fix as every list shows it. `children` go at the end of the small print.
pub view FixTitle(fix: Fix, children: view()) {
  <span class="fix">
    <span class="pip severity-{fix.severity.name}"></span>
    <span class="title">{fix.title}</span>
    <small>"{fix.label()} · {fix.severity.label} · {fix.module}" children()</small>
  </span>
}
