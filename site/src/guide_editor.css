form { max-width: none }
.columns { --column-width: 22rem }
.factor, .response { display: grid; gap: 0.5rem; flex: 1; min-width: 0 }
.line { display: flex; align-items: center; gap: 0.5rem; flex: 1; min-width: 0 }
.line > div { flex: 1; min-width: 0 }
input:not([type=checkbox]) { width: 100% }
.name { font-weight: 600 }
.add { align-self: start; justify-self: start }
footer { position: sticky; bottom: 0; padding-block: 0.75rem; border-top: 1px solid var(--border); background: var(--background) }
.factor { max-width: none }
.response { padding-block: 0.5rem }
.factor :global(li) { padding: 0; border-color: transparent; box-shadow: none }
