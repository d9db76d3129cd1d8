.app { display: grid; grid-template: auto minmax(0, 1fr) / minmax(0, 1fr); height: 100dvh; background: var(--desk) }
main > [role="tabpanel"] { height: 100%; margin: 0; padding: 0 }

.top-bar { display: flex; flex-wrap: wrap; align-items: center; gap: 0.5rem; padding: 0.5rem 1rem; border-bottom: 1px solid var(--border) }
.top-bar .title { flex: 1; width: 5rem; border-color: transparent; background: none; box-shadow: none; font: 700 1.2rem var(--font-story); text-overflow: ellipsis }
.top-bar .title:hover { border-color: var(--border) }
.top-bar .alert { width: 100%; margin: 0 }
.top-bar [role="tablist"] { margin: 0 1rem; border: 0; box-shadow: none }
.logo {
  display: grid;
  flex: none;
  place-items: center;
  width: 2rem;
  height: 2rem;
  border-radius: 0.5rem;
  background: var(--primary);
  color: var(--primary-foreground);
  rotate: 180deg;
}

.help { width: 38rem; max-width: calc(100vw - 2rem) }
.help h2 { outline: 0 }
.help .kinds { display: grid; grid-template-columns: auto 1fr; gap: 0.4rem 0.75rem }
.help .kinds > * { margin: 0 }
