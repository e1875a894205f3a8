fieldset { margin: 0; padding: 0; border: 0 }
fieldset label { display: flex; align-items: center; gap: 0.6rem; font-weight: inherit; line-height: 1.25; cursor: pointer }

/* The whole rung can be clicked. */
fieldset label::after { content: ""; position: absolute; inset: 0 }
fieldset input { position: relative; z-index: 1; flex: none; margin: 0 }
.tally { display: block; font-weight: 400; color: var(--muted-foreground) }
