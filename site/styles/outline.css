.outline {
  container-type: inline-size;
  display: flex;
  flex-direction: column;
  height: 100%;
  background: var(--paper);
}

/* Lanes and indents get narrower when there are many, so that the words keep their room. */
.outline > * {
  --lane-width: min(1.5rem, 20cqw / max(var(--lane-count), 1) + 0.2rem);
  --indent: min(1.25rem, 20cqw / max(var(--deepest), 1));
}

/* The headings keep room for a scrollbar too, so that they stay above their lanes. */
.outline .tree, .lane-headings { scrollbar-gutter: stable; scrollbar-width: thin }
.outline .tree { flex: 1; min-height: 0; padding: 0; border: 0; border-radius: 0; background: none; outline: 0; scroll-padding-block: 20% }

.outline .tree-row {
  align-items: stretch;
  gap: 0;
  height: auto;
  padding: 0 0 0 calc(0.5rem + var(--depth) * var(--indent));
  border-radius: 0;
  /* There's a guide for each level that the row is nested in. */
  background-image: repeating-linear-gradient(to right, var(--border) 0 1px, transparent 1px var(--indent));
  background-position: 1.1rem 0;
  background-repeat: no-repeat;
  background-size: calc(var(--depth) * var(--indent)) 100%;
}
.outline .tree-row:has(.scene) { box-shadow: inset 0 1px var(--border) }
.outline .tree-row:has(.scene):not([aria-selected="true"]) { background-color: var(--desk) }
.outline .tree-row:has(.on-route) { box-shadow: inset 4px 0 var(--ring) }
.outline .tree-arrow { width: 1.25rem; height: 2.15rem; margin: 0; padding: 0 }
.outline .tree-row:has(.scene) .tree-arrow { height: 2.7rem }
.outline .tree-text { display: block; flex: 1; min-width: 0; overflow: visible; white-space: normal }

.outline-row { display: flex; min-height: 2.1875rem; gap: 0.6rem; padding-right: 2.75rem }
.outline-row .says { flex: 1; min-width: 0; padding: 0.35rem 0 0.35rem 0.15rem }
.outline-row .says > svg { margin-right: 0.4rem; vertical-align: -0.15em }
.outline-row .speaker { margin-right: 0.3rem }
.outline-row .shared { margin-left: 0.4rem }
.outline-row .status { margin-left: 0.35rem; font-size: 0.72rem }
.outline-row .code { padding-top: 0.7rem }
.outline-row.scene .says { padding-block: 0.55rem }
.outline-row.scene .words { font-size: 1.15rem; font-weight: 700 }
.outline-row.reply .says { color: var(--primary-text) }
.outline-row.reply .words { font-style: italic }
.outline-row:is(.jump, .ending) .says { color: var(--muted-foreground) }
.outline-row:is(.jump, .ending) .words { font: 600 0.82rem/1.45rem var(--font-sans) }
.outline-row.unheard :is(.words, .speaker) { color: var(--muted-foreground) }
.outline-row.unheard .words { text-decoration: line-through 1px }

.lanes { display: flex; flex: none }
.lane { --thickness: 6px; width: var(--lane-width); background: center / var(--thickness) 100% no-repeat }
.lane[data-truth="always"] { background-image: linear-gradient(var(--thread) 0 0) }
.lane[data-truth="sometimes"] {
  background-image: linear-gradient(transparent 22%, var(--thread) 0 78%, transparent 0);
  background-repeat: no-repeat round;
  background-size: var(--thickness) 8px;
}
.lane[data-truth="never"] { --thickness: 1px; background-image: linear-gradient(var(--thread) 0 0); opacity: 0.55 }

.lane-headings {
  display: flex;
  flex: none;
  align-items: end;
  justify-content: space-between;
  min-height: 4.75rem;
  padding: 0 2.75rem 0 1rem;
  overflow: hidden;
  border-bottom: 1px solid var(--border);
}
.lane-name { position: relative; width: var(--lane-width) }
.lane-name span {
  position: absolute;
  bottom: 0.1rem;
  left: 70%;
  max-width: 5.4rem;
  overflow: hidden;
  color: var(--ink);
  font-size: 0.75rem;
  font-weight: 600;
  text-overflow: ellipsis;
  white-space: nowrap;
  transform-origin: bottom left;
  rotate: -52deg;
}

.toolbar { display: flex; flex-wrap: wrap; align-items: center; padding-block: 0.5rem }
.toolbar small { margin-right: 0.4rem; font-size: 0.75rem }

.legend { --thread: currentColor; display: flex; flex-wrap: wrap; gap: 0.1rem 0.6rem; margin: 0 0 0.4rem; color: var(--muted-foreground); font-size: 0.75rem }
.legend > span { display: flex; align-items: center }
.legend .lane { width: 1rem; height: 1rem }
