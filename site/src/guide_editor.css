form { max-width: none }
.columns { --column-width: 22rem }
footer { position: sticky; bottom: 0; z-index: 1; padding-block: 0.75rem; border-top: 1px solid var(--border); background: var(--background) }

/* On a phone, the navigation is at the foot of the window. */
@media (max-width: 48rem) { footer { position: static } }
