.ticket { display: grid; gap: .5rem; margin: 0; padding: .85rem; border-radius: .5rem; background: var(--card); box-shadow: 0 1px 3px #0003; overflow-wrap: anywhere }
.ticket > div, .ticket p, h3 { margin-block: 0 }
.top { display: flex; align-items: baseline; justify-content: space-between; gap: .75rem; font-weight: 700 }
.top output { flex: none }
h3 { font-size: 1.15rem }
.when { display: flex; flex-wrap: wrap; align-items: center; gap: .4rem }
.when .badge { flex: 0 1 auto; white-space: normal }
.account, .when, .entry .build { color: var(--muted-foreground); font-size: .85rem }
.entry { display: grid; gap: .25rem; padding-top: .5rem; border-top: 1px dashed var(--border) }
.entry button { justify-self: end }
.build { display: flex; flex-wrap: wrap; column-gap: .3rem }
.note { padding: .4rem .6rem; border-radius: .35rem; background: var(--mustard); color: var(--on-mustard); font-weight: 600; white-space: pre-line }
.buttons { display: grid; grid-template-columns: 1fr auto; gap: .5rem; margin-top: .25rem }
.buttons button { min-height: 2.5rem }
form { overflow-wrap: anywhere }
