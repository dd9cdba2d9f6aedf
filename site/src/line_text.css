.line { display: grid; grid-template-columns: 1fr auto; column-gap: .75rem; overflow-wrap: anywhere }
.changes { display: flex; flex-wrap: wrap; grid-column: span 2; column-gap: .3rem }
.change { margin-top: .25rem; padding: 0 .45rem; border-radius: .35rem; font-size: .85rem; font-weight: 600; background: color-mix(in srgb, currentColor 12%, transparent) }
.off { color: var(--tomato) }
.double { color: var(--primary-text) }
