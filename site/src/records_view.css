.records { display: grid; grid-template-columns: minmax(0, 1fr); gap: 0.5rem; margin-bottom: 0.8rem; }

.bar { display: flex; flex-wrap: wrap; align-items: center; gap: 0.3rem 0.5rem; border-radius: var(--radius); }
.hint { flex: 1 1 16rem; margin: 0; color: var(--muted-foreground); font-size: 0.78rem; line-height: 1.3; text-align: end; }

.note { margin: 0; padding: 0.6rem 0.9rem; border: 1px solid var(--warning); border-radius: 10px; background: var(--warning-soft); font-size: 0.9rem; overflow-wrap: anywhere; }
.refusal { border-color: var(--destructive); background: var(--destructive-soft); }
.refusal header { display: flex; align-items: center; justify-content: space-between; gap: 1rem; }
.refusal p { margin: 0; }
.refusal strong { color: var(--destructive); }
.refusal ul { max-height: 20rem; margin: 0.25rem 0 0; padding: 0; overflow-y: auto; list-style: none; }
.refusal li { margin: 0; padding-block: 0.1rem; }

@media (max-width: 70rem) {
  .hint { text-align: start; }
}
