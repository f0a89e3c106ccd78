.track, .scale { position: relative; display: block; grid-area: track }
.track { align-self: stretch; min-height: 1.5rem }
.track i, .scale i { position: absolute; font-style: normal }

.line { inset-block: 0; border-left: 1px solid var(--border) }
.band { inset-block: 0; min-width: 2px; background: light-dark(#2f9e5a24, #4ade8024) }

.bar { top: calc(50% - .3125rem); height: .625rem; min-width: 4px; border-radius: .3125rem; background: color-mix(in oklab, var(--primary) 38%, var(--card)) }
.bar.chosen { background: var(--primary) }
.bar.misses { background: repeating-linear-gradient(135deg, var(--muted-foreground) 0 2px, transparent 2px 5px); opacity: .6 }

.pin { top: 50%; width: 1rem; height: 1rem; translate: -50% -50%; border: 3px solid var(--foreground); border-radius: 50%; background: var(--card) }

.scale { height: 1rem; font-size: .75rem; line-height: 1; color: var(--muted-foreground) }
.scale i { translate: -50% }
