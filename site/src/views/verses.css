aside { display: grid; gap: 0.6rem; align-content: start; padding: 1rem; grid-template-columns: minmax(0, 1fr) }
h2 { margin: 0; font: 700 1.2rem var(--font-lyrics) }
.hint, .tally { margin: 0; color: var(--muted-foreground); font-size: 0.8rem }
aside > button { border: 1px dashed var(--muted-foreground); background: none }
.hint code { white-space: nowrap; background: var(--paper) }

.cards { display: grid; gap: 0.6rem; grid-template-columns: minmax(0, 1fr) }
.cards :global(li) { position: relative; display: block; padding: 0; border: 0; background: none }
.cards :global(li > button) { position: absolute; top: 0.45rem; left: 0.4rem }

.verse-card { display: grid; gap: 0.4rem; padding: 0.4rem 0.6rem 0.6rem; border: 1px solid var(--border); border-radius: 10px; background: var(--paper) }
.verse-card.active { border-color: var(--verse) }
.top { display: flex; align-items: center; gap: 0.5rem; padding-left: 1.7rem }
.refrain .top { min-height: 1.75rem; padding-left: 0.2rem }
.refrain textarea { font-style: italic }
.top label { color: var(--verse); font: 700 1rem var(--font-lyrics); white-space: nowrap }
.top button { margin-left: auto }
.bottom { display: flex; justify-content: space-between; align-items: baseline; gap: 0.5rem; font-size: 0.8rem }
.bottom button { flex: none; font-size: inherit }
textarea { width: 100%; min-height: 5rem; max-height: none; font: 0.95rem/1.4 var(--font-lyrics); resize: none }

.remark { margin: 0; padding: 0.35rem 0.55rem; border-radius: 6px; background: var(--muted); font-size: 0.82rem; text-align: left; overflow-wrap: anywhere }
.clash { color: var(--clash); background: color-mix(in srgb, var(--clash) 9%, var(--paper)) }
button.remark:hover { text-decoration: underline }
