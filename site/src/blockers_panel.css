aside { scroll-margin-top: 4.5rem; border-radius: 1rem; --gap: .6rem }
ol { display: grid; grid-template-columns: repeat(auto-fill, minmax(15rem, 1fr)); gap: .5rem; margin: 0; padding: 0; list-style: none }
p { margin: 0 }
.blocker { display: grid; gap: .4rem; margin: 0; padding: .75rem; border: 1px solid var(--border); border-radius: .6rem; overflow-wrap: anywhere }
.blocker:first-child { border-color: var(--tomato); background: color-mix(in srgb, var(--tomato) 6%, transparent) }
.name, .low { display: flex; justify-content: space-between; gap: .75rem }
.low { max-width: 20rem }
.muted { flex: none }
.effect { font-size: .9rem }
.sells-out { color: var(--tomato) }
.all-clear { display: flex; align-items: center; gap: .5rem; color: var(--primary-text) }
h3 { margin-top: .5rem }

@media (min-width: 72rem) { .alert { display: none } }
