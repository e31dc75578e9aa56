.transport { display: flex; align-items: center; gap: 0.5rem; margin-right: auto }
button { min-width: 7.6rem }
select { width: auto }
input { flex: 1; width: 6rem; min-width: 2rem }
.tempo { min-width: 3.2rem; color: var(--muted-foreground); font-size: 0.85rem; white-space: nowrap }

@media (max-width: 959px) {
  .transport { order: 1; width: 100% }
}
