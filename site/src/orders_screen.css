.receipts { display: grid; grid-template-columns: repeat(auto-fill, minmax(min(20rem, 100%), 1fr)); align-items: start; gap: 1rem }
.receipt { border-radius: 1rem; --gap: .75rem; overflow-wrap: anywhere }
.closed { background: none; box-shadow: none; color: var(--muted-foreground) }
.is-ready { outline: 2px solid var(--primary) }
.top, .total { display: flex; align-items: baseline; justify-content: space-between; gap: 1rem }
.total { padding-top: .75rem; border-top: 1px dashed var(--border); font-weight: 700 }
p { margin: 0 }

.news { padding: .6rem .8rem; border-radius: .6rem; background: var(--plate) }
.closed .news { background: var(--muted) }
.is-ready .news { background: var(--primary); color: var(--primary-foreground); font-weight: 700 }

ol { display: grid; grid-template-columns: repeat(3, 1fr); gap: .3rem; margin: 0; padding: 0; list-style: none }
li { margin: 0; padding-top: .3rem; border-top: .35rem solid var(--border); color: var(--muted-foreground); font-size: .85rem }
.reached { border-color: var(--primary) }
li[aria-current] { color: var(--primary-text); font-weight: 700 }
