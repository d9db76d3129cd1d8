@import "stet/look";
@import "./styles/frame.css";
@import "./styles/outline.css";
@import "./styles/panels.css";
@import "./styles/play.css";
@import "./styles/recording.css";
@import "./styles/narrow.css";

@palette { color: #1f5f7a; gray: warm }

:root {
  --font-size: 14px;
  --font-story: "Iowan Old Style", Charter, Georgia, "Liberation Serif", serif;
  --paper: light-dark(#fffdf8, #1b1a18);
  --desk: light-dark(#f6f2ea, #141311);
}

/* A fact keeps its color wherever it's drawn. */
[class*="fact-"] {
  --ink: light-dark(oklch(0.46 0.13 var(--hue)), oklch(0.82 0.11 var(--hue)));
  --thread: light-dark(oklch(0.62 0.15 var(--hue)), oklch(0.7 0.13 var(--hue)));
  --wash: light-dark(oklch(0.94 0.04 var(--hue)), oklch(0.32 0.06 var(--hue)));
}
.fact-0 { --hue: 250 }
.fact-1 { --hue: 155 }
.fact-2 { --hue: 70 }
.fact-3 { --hue: 335 }
.fact-4 { --hue: 200 }
.fact-5 { --hue: 35 }
.fact-6 { --hue: 295 }
.fact-7 { --hue: 120 }
.fact-8 { --hue: 5 }
.fact-9 { --hue: 225 }

.words { font: 1.03rem/1.4 var(--font-story); overflow-wrap: anywhere }
.speaker { font-size: 0.7rem; font-weight: 700; letter-spacing: 0.06em; text-transform: uppercase }
.code { font: 0.7rem ui-monospace, monospace; color: var(--muted-foreground) }

.mark {
  display: inline-block;
  padding: 0 0.45rem;
  border: 1px solid transparent;
  border-radius: 1rem;
  background: var(--wash);
  color: var(--ink);
  font-size: 0.72rem;
  font-weight: 600;
}
.mark i { font-style: normal; font-weight: 400 }
.needs .mark { border-color: var(--thread); background: none }
