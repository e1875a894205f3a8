.queue { display: grid; gap: 0.75rem; padding: 0; list-style: none }
li { position: relative; display: flex; flex-wrap: wrap; gap: 0.75rem 2rem; margin: 0 }
li:hover { border-color: var(--primary-text) }
.about { flex: 1 1 22rem; min-width: 0 }
.about h2 { margin: 0 }
.about a { color: inherit; text-decoration: none }

/* The whole card is the link. */
.about a::after { content: ""; position: absolute; inset: 0 }
blockquote { margin: 0.6rem 0 0; padding-inline-start: 0.75rem; border-inline-start: 3px solid var(--border); color: inherit }
.outcome { display: grid; flex: 0 0 14rem; gap: 0.3rem; align-content: start; justify-items: start }
.outcome .badge { white-space: normal }
.outcome strong { font: 700 1.15rem var(--font-heading) }
