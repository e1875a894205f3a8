.factor, .response { display: grid; gap: 0.5rem; flex: 1; min-width: 0; max-width: none }
.line { display: flex; align-items: center; gap: 0.5rem; flex: 1; min-width: 0 }
.line > div { flex: 1; min-width: 0 }
input:not([type=checkbox]) { width: 100% }
.name { font-weight: 600 }
.add { align-self: start; justify-self: start }
.response { padding-block: 0.5rem }
.factor :global(li) { padding: 0; border-color: transparent; box-shadow: none }
.locked { display: grid; flex: none; place-items: center; width: 2rem; color: var(--muted-foreground) }
