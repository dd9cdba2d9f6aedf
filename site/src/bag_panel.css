aside { position: sticky; top: 4.5rem; scroll-margin-top: 4.5rem; border-radius: 1rem; --gap: .75rem }
ul { margin: 0; padding: 0; list-style: none }
li { display: grid; gap: .3rem; margin: 0; padding-block: .7rem; border-bottom: 1px dashed var(--border) }
li .row { font-size: .85rem; --gap: 1rem }
p { margin: 0 }
.problem { color: var(--tomato); font-size: .85rem; font-weight: 600 }
.total { display: flex; justify-content: space-between; font-size: 1.1rem; font-weight: 700 }
.nothing { display: grid; justify-items: center; gap: .5rem; padding-block: 1.5rem; color: var(--muted-foreground) }
.nothing :global(svg) { width: 2rem; height: 2rem }

@media (min-width: 56rem) { aside { max-height: calc(100dvh - 5.5rem); overflow-y: auto } }
