.timeline { list-style: none; margin: 0; padding: 0 }
.timeline > li { margin: 0; scroll-margin-top: 5rem }

.bookend { display: flex; gap: .75rem; align-items: center; padding-inline: calc(1rem + 1px) }

.part-mark { display: grid; place-items: center; flex: none; width: 2rem; height: 2rem; border-radius: 50%; background: var(--muted); color: var(--muted-foreground) }
.part-mark.morning { background: light-dark(#fdeec8, #4a3a12); color: light-dark(#8a5a00, #f5cf70) }
.part-mark.evening { background: light-dark(#e4e3f8, #2e2c55); color: light-dark(#4740a0, #bdb8f7) }

.visit { display: grid; gap: .5rem; padding: .75rem 1rem }
.visit > :global(*), .title > * { margin: 0 }
.title { flex: 1 1 13rem }
.outcome { display: flex; flex-wrap: wrap; gap: .25rem .5rem; align-items: center; min-width: 0; overflow-wrap: anywhere }
.visit > header { display: flex; flex-wrap: wrap; gap: .25rem .75rem; align-items: center }
.visit h3 { font-family: var(--font-sans); font-size: 1rem }
.visit h3 span { font-weight: 400; color: var(--muted-foreground) }
.visit.stuck { border-color: var(--destructive) }

/* The line between two visits is solid once the gap is known. */
.gap { display: flex; align-items: center; height: 1.75rem; margin: 0; margin-inline-start: 2rem; padding-inline-start: .75rem; border-inline-start: 2px dotted var(--border); font-size: .8125rem; color: var(--muted-foreground) }
.gap.known { border-inline-start: 2px solid var(--primary) }

.time { font-size: 1.125rem; font-variant-numeric: tabular-nums }
.time.proposed { color: var(--primary-text) }

/* The swatch is the color of the band that's drawn behind the offers. */
.room { font-size: .8125rem; color: var(--muted-foreground) }
.room::before { content: ""; display: inline-block; width: .625rem; height: .625rem; margin-inline-end: .375rem; border-radius: 2px; background: light-dark(#2f9e5a55, #4ade8055) }

.displaced { font-size: .8125rem }

.report { display: grid; padding-inline-start: 2.75rem }
.report > * { margin: 0 }
.bookend > p { margin: 0 }

@media (width < 42rem) {
  .outcome { flex-basis: 100%; padding-inline-start: 2.75rem }
}
