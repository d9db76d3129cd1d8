.panel { display: flex; flex-direction: column; gap: 0.85rem; height: 100%; padding: 1rem; overflow: auto }
.panel :is(h2, h3, p, ul, ol) { margin: 0 }
.panel h2 { font-size: 1rem }
.panel :is(ul, ol) { display: flex; flex-direction: column; gap: 0.6rem; padding: 0; list-style: none }

.badge.lost { background: var(--accent); color: var(--foreground) }
.says .badge { margin-left: 0.35rem; vertical-align: middle }

.problem {
  display: grid;
  gap: 0.5rem;
  justify-items: start;
  margin: 0;
  padding: 0.75rem;
  border: 1px solid var(--border);
  border-radius: 0.6rem;
  background: var(--paper);
}
.problem.selected { border-color: var(--ring); box-shadow: 0 0 0 1px var(--ring) }
.problem header { display: flex; flex-wrap: wrap; gap: 0.3rem; align-items: center; justify-content: space-between; width: 100% }
.problem button.words:hover { text-decoration: underline }
.problem p { color: var(--muted-foreground); font-size: 0.8rem; line-height: 1.4; overflow-wrap: anywhere }

.all-clear { display: grid; gap: 0.5rem; padding: 1rem; border-radius: 0.6rem; background: var(--success-soft); color: var(--success) }
.all-clear svg { width: 1.5rem; height: 1.5rem }

.details { display: flex; flex-direction: column; height: 100% }
.details > [role="tablist"] { flex: none; margin: 0; padding-inline: 1rem }
.details > [role="tabpanel"] { flex: 1; min-height: 0; margin: 0; padding: 0 }

.row-panel > header { display: flex; gap: 0.45rem; align-items: center }
.row-buttons { display: flex; margin-left: auto }
.row-panel textarea { min-height: 0; resize: none }
.row-panel h3 { padding-top: 0.85rem; border-top: 1px solid var(--border); font-size: 0.875rem }
.row-panel .alert { display: block }
.field, .panel label { display: grid; gap: 0.25rem; align-content: start; min-width: 0; margin: 0 }
.field-pair { display: grid; grid-auto-columns: minmax(0, 1fr); grid-auto-flow: column; gap: 0.6rem }
.field-pair input { width: 100% }

.panel .arrival { gap: 0.1rem }
.arrival li { display: flex; align-items: center; min-height: 1.9rem; margin: 0 }
.arrival .lane { flex: none; width: 1rem; height: 1.5rem; margin-right: 0.3rem }
.arrival p { flex: 1; font-size: 0.82rem; overflow-wrap: anywhere }
.arrival b { color: var(--ink) }
.arrival button { gap: 0.2rem; padding-inline: 0.35rem }

.hint { color: var(--muted-foreground); font-size: 0.78rem; line-height: 1.4 }

.fact {
  display: grid;
  grid-template-columns: minmax(0, 1fr) auto;
  gap: 0.3rem;
  align-items: center;
  margin: 0;
  padding: 0.4rem 0.6rem 0.6rem 0.9rem;
  border: 1px solid var(--border);
  border-radius: 0.6rem;
  background: linear-gradient(var(--thread) 0 0) 0 / 4px 100% no-repeat var(--paper);
}
.fact > input { margin-left: -0.4rem; padding-inline: 0.4rem; border-color: transparent; background: none; box-shadow: none; color: var(--ink); font-weight: 700 }
.fact > input:hover { border-color: var(--border) }
.fact > :is(label, p) { grid-column: 1 / -1 }
.fact > label { display: flex; gap: 0.6rem; align-items: center; white-space: nowrap }
.fact > label :is(input, select) { flex: 0 1 calc(100% - 5.75rem); min-width: 0; margin-left: auto }
