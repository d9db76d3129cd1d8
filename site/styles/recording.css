.scripts-screen { display: grid; grid-template: minmax(0, 1fr) / 15rem minmax(0, 1fr); height: 100% }
.scripts-screen > [role="tabpanel"] { margin: 0; padding: 1.5rem 2rem; overflow: auto; border-left: 1px solid var(--border); background: var(--paper) }

.cast [role="tablist"] { flex: none }
.cast [role="tab"] { display: grid; gap: 0; justify-content: stretch; height: auto; padding-block: 0.4rem; text-align: start }
.cast [role="tab"] span { overflow: hidden; text-overflow: ellipsis }
.cast [role="tab"]:has(.cuts) { border-top: 1px solid var(--border) }

.script { max-width: 68rem; margin-inline: auto }
.script > header { display: flex; flex-wrap: wrap; gap: 0.5rem; align-items: center; margin-bottom: 1.25rem }
.script hgroup { flex: 1 0 10rem }
.script hgroup > * { margin: 0 }
.script > header h2 { font: 700 1.9rem var(--font-story) }
.script td { padding-block: 0.65rem }
.script .words { font-size: 1.15rem }
.line-code { font-family: ui-monospace, monospace }
.direction { color: var(--muted-foreground); font: italic 0.95rem var(--font-story) }
.lead-ins { white-space: pre-line }

.pickups { margin-bottom: 1.25rem; border: 1px solid var(--border); border-radius: 0.6rem; outline: 0 }
.pickups > div { display: flex; flex-wrap: wrap; gap: 0.5rem; align-items: center; padding: 0.75rem 1rem }
.pickups > div > p { display: grid; flex: 1 0 14rem; margin: 0 }
.pickups .batch { border-top: 1px solid var(--border) }
.confirmation { width: 44rem; max-width: calc(100vw - 2rem) }
.confirmation td { overflow-wrap: anywhere }

.line-recording { display: flex; gap: 0.3rem 0.6rem; align-items: center; justify-content: space-between }
.row-panel .line-recording { flex-wrap: wrap }
.recording-buttons { display: flex; gap: 0.3rem }
.was { width: 100%; margin: 0; color: var(--muted-foreground); font: 0.95rem/1.4 var(--font-story); overflow-wrap: anywhere }
