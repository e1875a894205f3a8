form, form :global(:is(label, input, textarea, .alert)) { max-width: none }
form :global(textarea) { min-height: 4.25rem }
.shown { display: grid; gap: 0.75rem; padding-bottom: 1rem; border-bottom: 1px solid var(--border) }
.shown > dl { display: block; margin: 0 }
.response { margin: 0.15rem 0 0; font: 700 1.25rem/1.2 var(--font-heading) }
form :global(.alert) { margin: 0 }
