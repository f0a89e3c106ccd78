.secret { padding: .75rem; border-radius: var(--radius); background: color-mix(in oklab, var(--primary) 10%, transparent) }
