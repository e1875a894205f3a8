@import "stet/look";

/* Ink blue on warm paper, with the headings of a law book. */
@palette { color: #34499b; gray: warm }

:root { --font-heading: Charter, "Bitstream Charter", "Sitka Text", Cambria, Georgia, serif }

.brand { font-family: var(--font-heading); font-size: 1.15rem }

.doorway { min-height: 100dvh; max-width: 28rem; margin-inline: auto; padding: 2rem 1.25rem; display: grid; gap: 1.5rem; align-content: center }
.doorway > hgroup { text-align: center }
.doorway > hgroup svg { width: 2.75rem; height: 2.75rem; color: var(--primary-text) }
.doorway .name { font: 700 1.9rem var(--font-heading); color: var(--foreground) }
.doorway h1 { font-size: 1.3rem }

.sign-in { width: 100%; max-width: 26rem; margin-inline: auto }
.signed-out { visibility: hidden }
.sign-in-again { width: 26rem; border: 0; background: none; box-shadow: none }
.sign-in-again[open] { display: grid; gap: 1rem }
.sign-in-again > .row { order: -1 }
.sign-in-again::backdrop { background: var(--background) }
fieldset[name=code] { display: contents }
