.welcome { display: grid; gap: 2rem 4rem; grid-template-columns: minmax(0, 28rem) minmax(0, 24rem); place-content: center; align-items: center; min-height: 100dvh; padding: 1.5rem }

.pitch { display: grid; gap: 1rem }
.pitch > * { margin: 0 }
.pitch h1 { font-size: clamp(2rem, 5vw, 2.75rem); line-height: 1.1 }
.lead { font-size: 1.1875rem; color: var(--muted-foreground) }

.pitch ul { display: grid; gap: .75rem; list-style: none; padding: .5rem 0 0 }
.pitch li { display: flex; gap: .75rem; align-items: center; margin: 0 }
.pitch li :global(svg) { flex: none; width: 1.25rem; height: 1.25rem; color: var(--primary-text) }

@media (width < 48rem) {
  .welcome { grid-template-columns: minmax(0, 24rem) }
  .pitch ul { display: none }
}
