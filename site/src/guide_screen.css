h3, p { margin: 0 }
.retired { color: var(--muted-foreground) }
.factor { display: grid; gap: 0.2rem }

.levels { display: flex; flex-wrap: wrap; gap: 0.4rem; margin: 0.5rem 0 0; padding: 0; list-style: none }
.levels li { display: flex; align-items: center; gap: 0.45rem; margin: 0; padding: 0.25rem 0.65rem; border-radius: var(--radius); background: var(--muted) }

.steps { margin: 0; list-style: none; counter-reset: step }
.steps li { position: relative; margin: 0; padding: 0 0 1.4rem 2.6rem; counter-increment: step }
.steps li:last-child { padding-bottom: 0 }
.steps li::before { content: counter(step); position: absolute; left: 0; display: grid; place-items: center; width: 1.7rem; height: 1.7rem; border-radius: 50%; background: var(--primary); color: var(--primary-foreground); font-size: 0.85rem; font-weight: 600 }
.steps li:not(:last-child)::after { content: ""; position: absolute; inset: 1.95rem auto 0.25rem 0.8rem; width: 2px; background: var(--border) }
.steps .retired::before { background: var(--muted); color: inherit }

.principles { --column-width: 15rem }
.principles dt { font-weight: 600; color: var(--foreground) }
.principles dd { margin: 0.25rem 0 0; color: var(--muted-foreground) }
