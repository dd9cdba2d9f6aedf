.sandwich { display: flex; flex-direction: column; overflow: hidden; border: 1px solid var(--border); border-radius: 1rem; background: var(--card) }
.plate { position: relative; padding: 2.25rem 1.25rem .5rem; background: var(--plate) }
.sold-out .plate { background: var(--muted) }
.sold-out :global(.picture) { filter: grayscale(.85); opacity: .5 }
.sold-out .title { color: var(--muted-foreground) }

.count { position: absolute; z-index: 1; top: .7rem; inset-inline-start: .7rem; max-width: calc(100% - 1.4rem); padding: .15rem .65rem; border-radius: .9rem; background: var(--primary); color: var(--primary-foreground); font-size: .85rem; font-weight: 700 }
.count.few { background: var(--mustard); color: var(--on-mustard) }
.count.none { background: var(--foreground); color: var(--background) }

.words { display: flex; flex: 1; flex-direction: column; gap: .4rem; padding: 1rem; overflow-wrap: anywhere }
.words p { margin: 0 }
.title { display: flex; align-items: baseline; justify-content: space-between; gap: .75rem }
h2 { margin: 0 }
.price { flex: none; font-weight: 700 }
.layers { color: var(--muted-foreground); font-size: .85rem }
del { color: var(--tomato) }
.outlook { font-size: .85rem; font-weight: 600 }
.outlook.quiet { color: var(--muted-foreground); font-weight: 400 }

.buttons { display: flex; flex-wrap: wrap; gap: .5rem; margin-top: auto; padding-top: .5rem }
.buttons button { flex: 1 1 auto; white-space: normal }
.add { color: var(--primary-text); background: color-mix(in srgb, var(--primary) 14%, transparent); font-weight: 700 }
.add:hover { background: color-mix(in srgb, var(--primary) 24%, transparent) }
