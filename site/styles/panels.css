.panel { display: flex; flex-direction: column; gap: 0.85rem; height: 100%; padding: 1rem; overflow: auto }
.panel :is(h2, h3, p, ul, ol) { margin: 0 }
.panel h2 { font-size: 1rem }
.panel :is(ul, ol) { display: flex; flex-direction: column; gap: 0.6rem; padding: 0; list-style: none }

.badge.lost { background: var(--accent); color: var(--foreground) }
.says .badge { margin-left: 0.35rem; vertical-align: middle }

.problem {
  display: grid;
  gap: 0.5rem;
  justify-items: start;
  margin: 0;
  padding: 0.75rem;
  border: 1px solid var(--border);
  border-radius: 0.6rem;
  background: var(--paper);
}
.problem.selected { border-color: var(--ring); box-shadow: 0 0 0 1px var(--ring) }
.problem header { display: flex; flex-wrap: wrap; gap: 0.3rem; align-items: center; justify-content: space-between; width: 100% }
.problem button.words:hover { text-decoration: underline }
.problem p { color: var(--muted-foreground); font-size: 0.8rem; line-height: 1.4; overflow-wrap: anywhere }

.all-clear { display: grid; gap: 0.5rem; padding: 1rem; border-radius: 0.6rem; background: var(--success-soft); color: var(--success) }
.all-clear svg { width: 1.5rem; height: 1.5rem }
