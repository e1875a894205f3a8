details { margin: 0; padding: 0; border: 0; border-top: 1px solid var(--border); border-radius: 0 }
summary { display: flex; align-items: center; gap: 0.6rem; padding: 0.55rem 0; font-weight: 400 }
.outcome { display: flex; flex-wrap: wrap; align-items: center; justify-content: end; gap: 0.2rem 0.6rem; max-width: 35%; text-align: end }
.about { display: grid; flex: 1; min-width: 0 }
.about small { margin: 0; color: var(--muted-foreground) }
.body { --gap: 0.6rem; margin: 0; padding-bottom: 1rem }
table { width: 100%; table-layout: fixed }
th { white-space: normal }
.differs td { font-weight: 600 }
button, a { align-self: start; justify-self: start }

/* A phone has room for two columns, so each factor's name goes above its levels. */
@media (max-width: 30rem) {
  tr { display: grid; grid-template-columns: 1fr 1fr }
  tr > :first-child { grid-column: 1 / -1; padding-bottom: 0; border: 0 }
  th, td { height: auto; padding-inline: 0 0.5rem }
  thead th:first-child { position: absolute; clip-path: inset(50%) }
}
