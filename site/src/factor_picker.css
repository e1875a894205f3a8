fieldset { display: grid; gap: 0.35rem; margin: 0; padding: 0; border: 0 }
legend { margin-bottom: 0.4rem; padding: 0; font-weight: 400 }
.choices { display: flex; flex-wrap: wrap; gap: 0.4rem }
label { position: relative; display: flex; align-items: center; gap: 0.45rem; padding: 0.4rem 0.75rem; border: 1px solid var(--input); border-radius: var(--radius); font-weight: 400; cursor: pointer }
label:hover { background: var(--muted) }
label:has(:checked) { border-color: var(--primary); background: var(--primary); color: var(--primary-foreground) }
label:has(:focus-visible) { outline: 2px solid var(--ring); outline-offset: 2px }
.unknown { border-style: dashed; color: var(--muted-foreground) }
.unknown:has(:checked) { border-color: var(--foreground); background: var(--muted); color: var(--foreground) }
input { position: absolute; inset: 0; width: 100%; height: 100%; margin: 0; opacity: 0; cursor: pointer }
.doubts { padding: 0.75rem 1rem; border-radius: var(--radius); background: var(--muted) }
.doubt { margin: 0.15rem 0 0 }
@media (forced-colors: active) { label:has(:checked) { outline: 3px solid } }
