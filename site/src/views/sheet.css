.options { display: flex; flex-wrap: wrap; align-items: center; gap: 0.5rem 1rem; margin-bottom: 0.75rem }
.options label { margin: 0 }
.options .end { margin-left: auto }

.printout { --ink: #000; --breath: #000; display: block; background: #fff; color: #000; font-family: var(--font-lyrics) }
h2 { margin: 0; color: inherit; font: 700 1.9rem var(--font-lyrics); text-align: center }
.credit { margin-block: 0.2rem 0.5rem; color: inherit; font-style: italic; text-align: center }
.system { break-inside: avoid }
.footnote { margin-block: 0.75rem 0; color: inherit; font-size: 0.8rem; font-style: italic }

@media screen {
  .sheet-dialog { width: 56rem; max-width: calc(100vw - 1rem); background: var(--desk) }
  .printout { padding: 5%; box-shadow: 0 1px 6px #0003 }
}

@media print {
  .options, .alert { display: none }
}
