@import "stet/look";

/* Ink blue on warm paper, with the headings of a law book. */
@palette { color: #34499b; gray: warm }

:root {
  --font-heading: Charter, "Bitstream Charter", "Sitka Text", Cambria, Georgia, serif;
  --consistent: light-dark(#17713f, #6fd39a);
  --harsher: light-dark(#9a4a00, #f3b562);
}

/* Whatever the page is scrolled to ends up clear of the bars. On a phone, one is at the foot. */
html { scroll-padding-top: 4.25rem }
@media (max-width: 48rem) { html { scroll-padding-bottom: calc(4rem + env(safe-area-inset-bottom)) } }

/* A refusal also keeps clear of a toast or a notice, even at the end of the page. */
.field-error, .form-error, .form-error * { scroll-margin-bottom: 5rem }
.shell > main { padding-bottom: 6rem }

/* A case's papers on the left, and its ruling beside them. */
.desk { display: grid; gap: 1.25rem; align-items: start }
.desk > * { min-width: 0 }
@media (min-width: 60rem) { .desk { grid-template-columns: minmax(0, 1fr) 25rem } }

/* Any title or name may be one long word, which then breaks in place of widening its box. */
main, .toast, #notices { overflow-wrap: anywhere }
.list small { white-space: normal }

.eyebrow { margin: 0 0 0.3rem; font: 600 0.75rem var(--font-sans); letter-spacing: 0.06em; text-transform: uppercase; color: var(--muted-foreground) }
.struck { text-decoration: line-through; color: var(--muted-foreground) }
.written { white-space: pre-wrap }

.brand { font-family: var(--font-heading); font-size: 1.15rem }

.doorway { min-height: 100dvh; max-width: 28rem; margin-inline: auto; padding: 2rem 1.25rem; display: grid; gap: 1.5rem; align-content: center }
.doorway > hgroup { text-align: center }
.doorway > hgroup svg { width: 2.75rem; height: 2.75rem; color: var(--primary-text) }
.doorway .name { font: 700 1.9rem var(--font-heading); color: var(--foreground) }
.doorway h1 { font-size: 1.3rem }

.sign-in { width: 100%; max-width: 26rem; margin-inline: auto }
.signed-out { visibility: hidden }
.sign-in-again { width: 26rem; border: 0; background: none; box-shadow: none }
.sign-in-again[open] { display: grid; gap: 1rem }
.sign-in-again > .row { order: -1 }
.sign-in-again::backdrop { background: var(--background) }
