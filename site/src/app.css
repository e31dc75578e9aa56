@media screen {
  .app { min-height: 100dvh }

  /* On a narrow screen the bar's first row scrolls away, and Stop stays in reach. */
  .top-bar { grid-area: top; position: sticky; top: -2.6rem; z-index: 3 }
  main { grid-area: score; outline: none }
  .alert { flex-wrap: wrap; align-items: center }
  .verses { grid-area: verses }
  .dock { grid-area: dock; position: sticky; bottom: 0; z-index: 2; display: grid; gap: 0.4rem; justify-items: center; align-content: start; min-height: 9rem; padding: 0.5rem 0.75rem; border-top: 1px solid var(--border); background: var(--desk) }
  .paper { max-width: 72rem; margin-inline: auto; padding: 1rem 0.75rem; background: var(--paper) }
}

/* state/layout.stet estimates the score's width from these sizes. */
@media screen and (min-width: 960px) {
  .app { display: grid; grid-template: "top top" auto "score verses" minmax(0, 1fr) "dock verses" auto / minmax(0, 1fr) 380px; height: 100dvh }
  main, .verses { position: relative; overflow-y: auto }
  main { padding: 1rem 0.25rem 1rem 1rem }
  .paper { min-height: 100%; padding: 1rem 1.75rem; border-radius: 6px; box-shadow: 0 1px 2px #0002, 0 4px 14px #0001 }
}

@media print {
  .dock, .verses, .app:has(:global(dialog)) main { display: none }
}
