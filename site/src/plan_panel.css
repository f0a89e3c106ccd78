.plan { --gap: .625rem; border-color: color-mix(in oklab, var(--primary) 45%, var(--border)) }
.plan progress { width: 100% }
.stuck { border-color: var(--destructive) }
.stuck > h2 :global(svg) { color: var(--destructive) }
