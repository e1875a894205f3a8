form, form :global(:is(label, fieldset, textarea)) { max-width: none }
.primary { flex: 1 }
.stale > :global(:not(.form-error)) { opacity: 0.6; transition: opacity 150ms 250ms }
@media (min-width: 60rem) { .desk { grid-template-rows: auto 1fr } aside { grid-row: span 2 } }
@media (min-width: 60rem) and (min-height: 46rem) { aside { position: sticky; top: 4.25rem; max-height: calc(100dvh - 5.25rem); overflow-y: auto } }
