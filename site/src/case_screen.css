.verdict strong { font: 700 1.6rem/1.2 var(--font-heading) }
.earlier :global(.range strong) { font-size: 1.1rem }
.reason { margin: 0; padding: 0.75rem 1rem; border-radius: var(--radius); background: var(--muted) }
.reason figcaption { margin: 0 0 0.2rem; font-weight: 600; color: inherit }
.reason blockquote { margin: 0; padding: 0; border: 0; color: inherit }
@media (min-width: 60rem) { .desk { grid-template-rows: auto 1fr } aside { grid-row: span 2 } }
.notice { max-width: none; display: flex; flex-wrap: wrap; align-items: center; justify-content: space-between; gap: 0.5rem 1rem }
.exception { display: grid; gap: 0.3rem; max-width: none }
.exception p { max-width: none; margin: 0 }
