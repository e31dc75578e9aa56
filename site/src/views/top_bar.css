header { display: flex; align-items: center; gap: 0.35rem; padding: 0.5rem 1rem; border-bottom: 1px solid var(--border); background: var(--paper) }
h1 { display: flex; align-items: center; gap: 0.5rem; margin: 0 auto 0 0; font-size: 1.2rem; white-space: nowrap }
h1 svg { width: 2.2rem; flex: none }
h1 path { fill: none; stroke: var(--primary-text); stroke-width: 2; stroke-linecap: round; stroke-dasharray: 0.1 4 }
h1 circle { fill: var(--ball) }

@media (max-width: 959px) {
  header { flex-wrap: wrap; padding-inline: 0.75rem }
}

@media (max-width: 560px) {
  header { column-gap: 0 }
  h1 { flex: 1 1 0; font-size: 0.9rem; line-height: 1.1; white-space: normal }
  h1 svg { display: none }
}

@media print {
  header { display: none }
}
