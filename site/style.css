@import "stet/look";

@palette { color: #1f5f6b; gray: warm }

:root {
  --font-lyrics: Charter, "Iowan Old Style", Cambria, Georgia, "Liberation Serif", serif;
  --font-heading: var(--font-lyrics);
  --desk: light-dark(#f1ebdf, #171615);
  --paper: light-dark(#fffdf7, #23211f);
  --ink: light-dark(#26211c, #ece5d8);
  --breath: light-dark(#1673a8, #74c0ec);
  --clash: light-dark(#bf2f1e, #ff9482);
  --ball: light-dark(#ee8a12, #ffb648);
}

body { background: var(--desk) }

/* Notation, which the editor, its buttons and the printed sheet share. */
.system { display: block; width: 100%; overflow: visible; color: var(--ink); fill: currentColor; font-family: var(--font-lyrics) }
.pen { fill: none; stroke: currentColor; stroke-width: 1.3; stroke-linecap: round }
.staff-line { stroke: currentColor; stroke-width: 0.8; opacity: 0.55 }
.barline { stroke: currentColor; stroke-width: 1 }
.meter { font: 700 24px "Times New Roman", "Liberation Serif", serif; text-anchor: middle }
.bar-number { font-size: 11px; font-style: italic; opacity: 0.7 }
.breath { fill: var(--breath) }
.slur.dashed { stroke-dasharray: 2.5 3.5; stroke-width: 1.1 }
.lyric { font-size: 15px; text-anchor: middle }
.refrain-row .lyric { font-style: italic }
.passage { font-size: 12px; font-weight: 700 }
.verse-number { font-size: 14px; font-weight: 700; fill: var(--verse, currentColor) }
.hyphen, .extender { stroke: var(--verse, currentColor); stroke-width: 1.1 }
.cue, .small-rest { color: var(--verse, currentColor); fill: currentColor }
.cue .pen, .small-rest .pen { stroke-width: 2.2 }

/* Each verse has a color, and so has the refrain, in the score and on its card. */
.verse-0 { --verse: light-dark(#1b6b78, #72c9d6) }
.verse-1 { --verse: light-dark(#7a46a8, #c9a3ee) }
.verse-2 { --verse: light-dark(#4a7322, #a4d178) }
.verse-3 { --verse: light-dark(#96600a, #e8bb6a) }
.verse-4 { --verse: light-dark(#a53872, #f09cc6) }
.verse-5 { --verse: light-dark(#3757b3, #9db4f5) }
.refrain { --verse: light-dark(#5c5347, #cfc5b4) }

/* The tools under the score. */
.guide { margin: 0; color: var(--muted-foreground); font-size: 0.85rem; text-align: center }
.guide strong { color: var(--ink) }
.tools { display: flex; flex-wrap: wrap; justify-content: center; gap: 0.3rem 0.5rem }
.tool-group { display: flex; padding: 2px; border: 1px solid var(--border); border-radius: 9px; background: var(--paper) }
.tool { min-width: 2.1rem; padding-inline: 0.45rem }
.tool[aria-pressed="true"] { background: var(--primary); color: var(--primary-foreground) }

/* Whatever is scrolled into view has to clear the bars that stick to a narrow screen. */
@media (max-width: 959px) {
  :root { scroll-padding-block: 4rem 13rem }
}

@media (max-width: 560px) {
  .guide { font-size: 0.72rem }
  .tools { column-gap: 0.25rem }
  .tool-group .tool { min-width: 1.8rem; padding-inline: 0.3rem; font-size: 0.8rem }
}
