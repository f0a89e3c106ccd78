.plan progress { width: 100% }
.stuck { border-color: var(--destructive) }
.stuck > h2 :global(svg) { color: var(--destructive) }
.changes { margin: 0; padding-inline-start: 1.25rem; overflow-wrap: anywhere }
