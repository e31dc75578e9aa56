.score { user-select: none; outline: none }
.system { break-inside: avoid }

/* Only the notes' targets and the syllables take a click, whatever is drawn over them. */
.system > :global(:not(.note, .tied-head)) { pointer-events: none }
.band { fill: var(--verse); opacity: 0 }
.unfitted { font-size: 13px; font-style: italic; fill: var(--clash) }
.syllable { pointer-events: auto; cursor: grab; scroll-margin: 5rem }
.syllable rect { fill: transparent; stroke-width: 1.5 }

/* The arrow keys move the selection and not the focus, so only a stop for Tab shows a focus ring. */
.syllable:is([tabindex="-1"], [aria-pressed="true"], :not(:focus-visible)) { outline: none }
.pin, .spot, .landing rect { fill: var(--verse) }
.spot.divides { fill: var(--paper); stroke: var(--verse) }
.pin path, .landing path { stroke: var(--verse); stroke-width: 1.3 }
.landing path { stroke-dasharray: 3 3 }
.landing text { fill: var(--paper); font-size: 15px; text-anchor: middle }
.carrying, .carrying :global(*) { cursor: grabbing !important }

@media screen {
  .active .band { opacity: 0.08 }
  .stressed { font-weight: 700 }
  .syllable:hover rect { fill: color-mix(in srgb, var(--verse) 16%, transparent) }
  .syllable[aria-pressed="true"] rect { stroke: var(--verse); fill: var(--paper) }
  .misplaced { fill: var(--clash) }
  .syllable.misplaced rect { fill: color-mix(in srgb, var(--clash) 13%, var(--paper)) }
  .playing .verse-row:not(.active) { opacity: 0.3 }
  .syllable.singing rect { fill: color-mix(in srgb, var(--ball) 35%, var(--paper)) }
  .ball { fill: var(--ball); stroke: var(--paper); stroke-width: 1.5 }
  .squiggle { fill: none; stroke: var(--clash); stroke-width: 1.2 }
}

@media print {
  .squiggle, .pin, .ball { display: none }
}
