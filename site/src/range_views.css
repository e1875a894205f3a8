.range strong { font: 700 1.4rem/1.2 var(--font-heading) }
.range ul { margin: 0.4rem 0 0; padding: 0; list-style: none; color: var(--muted-foreground) }
.range li { margin: 0.1rem 0 }
.disputed strong, .disputed strong a { color: var(--harsher) }

.ladder { margin: 0; padding: 0; list-style: none; border: 1px solid var(--border); border-radius: var(--radius); overflow: hidden }
.ladder li { position: relative; display: flex; align-items: center; justify-content: space-between; gap: 0.75rem; min-height: 2.75rem; margin: 0; padding: 0.3rem 0.75rem 0.3rem 0.65rem; border-inline-start: 5px solid transparent }
.ladder li + li { border-top: 1px solid var(--border) }
.zone { flex: none; margin: 0; text-align: end; color: var(--muted-foreground) }
.ladder .fit-consistent { border-inline-start-color: var(--consistent); background: color-mix(in srgb, var(--consistent) 9%, transparent) }
.fit-consistent .zone { color: var(--consistent); font-weight: 600 }
.ladder .chosen { font-weight: 600; box-shadow: inset 0 0 0 2px var(--primary-text) }
.needs-reason { display: block; font-weight: 400; color: var(--muted-foreground) }
.chosen.fit-harsher .zone, .chosen .needs-reason { color: var(--harsher) }
