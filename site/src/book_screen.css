a { display: flex; gap: 0.5rem }
.case-number { flex: none; min-width: 1.5rem; font-weight: 400; font-variant-numeric: tabular-nums; color: var(--muted-foreground) }
.stats { margin-bottom: 2rem }
.marks { display: inline-flex; flex-wrap: wrap; gap: 0.3rem }
