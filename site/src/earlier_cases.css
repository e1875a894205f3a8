details { margin: 0; padding: 0; border: 0; border-top: 1px solid var(--border); border-radius: 0 }
summary { display: flex; align-items: center; gap: 0.6rem; padding: 0.55rem 0; font-weight: 400 }
summary strong { max-width: 35%; text-align: end }
.about { display: grid; flex: 1; min-width: 0; overflow-wrap: anywhere }
.about small { margin: 0; color: var(--muted-foreground) }
.body { --gap: 0.6rem; margin: 0; padding-bottom: 1rem }
table { width: 100% }
.differs td { font-weight: 600 }
button, a { align-self: start; justify-self: start }
