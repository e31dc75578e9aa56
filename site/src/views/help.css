.help { width: 50rem; max-width: calc(100vw - 1rem) }
h2 { margin: 0 }
h3 { margin-block: 0.5rem }
ul { display: grid; gap: 0.3rem; padding-left: 1.1rem }
.clash { color: var(--clash) }
.keys { display: grid; grid-template-columns: repeat(auto-fit, minmax(17rem, 1fr)); column-gap: 2rem }
