svg { width: 1.15rem; height: 1.5rem; fill: currentColor }

.piano { display: flex; width: 100%; max-width: 46rem; height: 3.5rem; border-top: 3px solid #2b2622; border-radius: 3px }
.piano button { display: flex; flex: 1 1 0; align-items: end; justify-content: center; min-width: 0; height: 100%; padding: 0; border: 1px solid #b9b0a2; border-top: 0; border-radius: 0 0 4px 4px; background: #fffefb; color: #6b6257; font-size: 0.7rem }
.piano .black { z-index: 1; flex: 0 0 3.4%; height: 58%; min-height: 0; margin-inline: -1.7%; border: 0; background: #2b2622 }
.piano button:hover { background: #f3d9ad }
.piano button.chosen { background: #f6b85c; color: #2b2622 }

/* The ring is inside the key, where its neighbors can't cover it. The keys are alike in dark mode. */
.piano button:focus-visible { outline: 3px solid #1f5f6b; outline-offset: -3px }
.piano .black:focus-visible { outline-color: #72c9d6 }

/* On a phone, Leave out and Refrain go beside the lengths, so that the tools take only two rows. */
@media (max-width: 560px) {
  .tool-group:first-child, .part { order: -1 }
}
