.play { display: flex; flex-direction: column; height: 100% }
.play > header { display: flex; flex-wrap: wrap; gap: 0.25rem; align-items: center; padding: 0.6rem 0.5rem 0.25rem 1rem }
.play h2 { flex: 1; margin: 0; font-size: 1rem; white-space: nowrap }
.play .panel { flex: 1; min-height: 0; padding-top: 0.25rem; outline-offset: -2px }

.came-with { display: flex; flex: none; flex-wrap: wrap; gap: 0.3rem; align-items: center; max-height: 25%; padding: 0.25rem 1rem 0.5rem; border-bottom: 1px solid var(--border); overflow: auto }
.came-with label { display: flex; gap: 0.35rem; align-items: center; margin: 0; padding-block: 0.2rem; overflow-wrap: anywhere }

.step { position: relative; margin: 0 }
.step:is(.line, .reply) { max-width: 88%; padding: 0.45rem 0.7rem; border-radius: 0.75rem }
.step.line { align-self: start; border: 1px solid var(--border); border-top-left-radius: 0.15rem; background: var(--paper) }
.step.reply { align-self: end; border-bottom-right-radius: 0.15rem; background: var(--primary); color: var(--primary-foreground) }
.step .speaker { display: block; opacity: 0.75 }
.step small { display: block }
.step button { position: absolute; top: 50%; right: calc(100% + 0.15rem); color: var(--muted-foreground); translate: 0 -50% }
.step:is(.scene, .jump, .ending) { display: flex; flex-wrap: wrap; gap: 0.1rem 0.4rem; align-items: center; color: var(--muted-foreground) }
.step:is(.jump, .ending) .words { font: 0.8rem var(--font-sans) }
.step.scene .words { color: var(--foreground); font-weight: 700 }
.step.scene::after { content: ""; flex: 1; border-top: 1px solid var(--border) }
.step.skipped { border-style: dashed; border-color: var(--input); border-width: 0; background: none; color: var(--muted-foreground) }
.step.skipped.line { border-width: 1px }
.step.skipped .words { text-decoration: line-through 1px }

@media (prefers-reduced-motion: no-preference) {
  .step { animation: rise 0.25s ease-out }
}
@keyframes rise { from { opacity: 0; translate: 0 0.4rem } }

.replies, .verdict { display: grid; gap: 0.4rem }
.replies:empty { display: none }
.replies button { display: block; padding: 0.5rem 0.75rem; border: 1px solid var(--ring); border-radius: 0.6rem; background: var(--paper); color: var(--primary-text) }
.replies button:enabled:hover { background: var(--selected) }
.replies button:disabled { border: 1px dashed var(--input); background: none; color: var(--muted-foreground); opacity: 1 }
.replies svg { margin-right: 0.35rem; vertical-align: -0.1em }

.facts-now { display: flex; flex-wrap: wrap; gap: 0.3rem; align-items: center; min-height: 2.6rem; padding: 0.5rem 1rem; border-top: 1px solid var(--border) }
