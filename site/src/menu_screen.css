h1 { font-size: clamp(1.8rem, 4vw, 2.6rem) }
h1 em { color: var(--primary-text) }
.hours { display: flex; align-items: center; gap: .4rem; margin-top: .5rem; color: var(--foreground); font-weight: 600 }
.sandwiches { display: grid; grid-template-columns: repeat(auto-fill, minmax(15rem, 1fr)); gap: 1rem; margin: 0; padding: 0; list-style: none }

/* On a narrow screen the bag is under the menu, so this leads there. */
.to-bag { position: sticky; z-index: 2; bottom: 4.5rem; display: flex; justify-content: space-between; min-height: 3rem; margin-top: 1rem; box-shadow: 0 .25rem 1rem #0004 }
@media (min-width: 56rem) { .to-bag { display: none } }
