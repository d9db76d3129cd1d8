@container (width < 34rem) {
  .outline-row { gap: 0.3rem }
  .outline-row .code { display: none }
  /* The Add bar gets the whole width, above the lanes' names. */
  .lane-headings { display: grid; grid-template: auto 4.25rem / minmax(0, 1fr) auto }
  .lane-headings > div { display: contents }
  .toolbar { grid-column: 1 / -1; padding-bottom: 0 }
  .toolbar svg { display: none }
  .toolbar button { padding-inline: 0.3rem }
  .legend { gap: 0 0.2rem; font-size: 0.68rem }
}

@media (width < 45rem) {
  .top-bar { gap: 0; padding: 0.25rem 0.5rem 0 }
  .top-bar .logo { display: none }
  .top-bar [role="tablist"] { order: 1; width: 100%; margin: 0 0.5rem }

  .scripts-screen { display: block; overflow: auto }
  .scripts-screen > [role="tabpanel"] { padding: 1rem; border-left: 0 }
  .cast { height: auto }
  .cast [role="tab"] { display: flex; gap: 0.5rem; justify-content: space-between }
  .script hgroup { flex-basis: 100% }
  .line-recording { flex-wrap: wrap }
  .script td { padding-block: 0.15rem }
  .script td.wrap { flex: 1 0 100% }
}
