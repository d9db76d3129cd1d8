.recording { display: grid; grid-template: minmax(0, 1fr) / 15rem minmax(0, 1fr); height: 100% }
.recording > [role="tabpanel"] { margin: 0; padding: 1.5rem 2rem; overflow: auto; border-left: 1px solid var(--border); background: var(--paper) }

.cast [role="tablist"] { flex: none }
.cast [role="tab"] { justify-content: space-between }
.cast [role="tab"] span { overflow: hidden; text-overflow: ellipsis }

.script { max-width: 68rem; margin-inline: auto }
.script > header { display: flex; flex-wrap: wrap; gap: 0.5rem; align-items: center; margin-bottom: 1.25rem }
.script hgroup { flex: 1 0 10rem }
.script hgroup > * { margin: 0 }
.script h2 { font: 700 1.9rem var(--font-story) }
.script td { padding-block: 0.65rem }
.script .words { font-size: 1.15rem }
.take-code { font-family: ui-monospace, monospace }
.direction { color: var(--muted-foreground); font: italic 0.95rem var(--font-story) }
.lead-ins { white-space: pre-line }
