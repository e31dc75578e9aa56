.score { user-select: none; outline: none }
.system { break-inside: avoid }
.band { fill: var(--verse); opacity: 0 }
.unfitted { font-size: 13px; font-style: italic; fill: var(--clash) }
.syllable { cursor: pointer; scroll-margin: 5rem }
.syllable rect { fill: transparent; stroke-width: 1.5 }
[role="button"]:focus:not(:focus-visible) { outline: none }

@media screen {
  .active .band { opacity: 0.08 }
  .stressed { font-weight: 700 }
  .syllable:hover rect { fill: color-mix(in srgb, var(--verse) 16%, transparent) }
  .syllable[aria-pressed="true"] rect { stroke: var(--verse); fill: var(--paper) }
  .misplaced { fill: var(--clash) }
  .syllable.misplaced rect { fill: color-mix(in srgb, var(--clash) 13%, var(--paper)) }
  .squiggle { fill: none; stroke: var(--clash); stroke-width: 1.2 }
}

@media print {
  .squiggle { display: none }
}
