.title, .credit { display: block; width: 100%; height: auto; min-height: 0; padding: 0.1rem; border-color: transparent; background: none; box-shadow: none; text-align: center; font-family: var(--font-lyrics) }
.title { font-size: 1.8rem; font-weight: 700; line-height: 1.2; color: var(--ink) }
.credit { font-style: italic; color: var(--muted-foreground) }
.title:hover, .credit:hover { border-color: var(--border) }

.settings { display: flex; flex-wrap: wrap; justify-content: center; gap: 0.25rem 1rem; margin-block: 0.4rem 0.75rem }
label, .transpose { display: flex; align-items: center; gap: 0.35rem; margin: 0; color: var(--muted-foreground); font-size: 0.8rem; font-weight: 400 }
select { width: auto; height: 1.75rem; min-height: 0; padding-block: 0; border-color: var(--border); font-size: 0.8rem }

@media print {
  .settings { display: none }
  ::placeholder { color: transparent }
}
