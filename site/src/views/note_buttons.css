.note, .tied-head { cursor: pointer }
.note { scroll-margin: 3rem }
.note:is([tabindex="-1"], [aria-pressed="true"], :not(:focus-visible)) { outline: none }
rect { fill: var(--ball); opacity: 0 }
.note:hover rect, .tied-head:hover rect { opacity: 0.12 }
.note[aria-pressed="true"] rect, .tied-head.chosen rect { opacity: 0.28 }
.strong-beat { opacity: 0.35 }
.limit { font-size: 13px; text-anchor: middle; opacity: 0.7 }
.limit path { stroke: var(--clash) }

@media print {
  .note, .tied-head { display: none }
}
