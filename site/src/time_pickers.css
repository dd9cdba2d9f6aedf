fieldset { --gap: .6rem }
.times { display: grid; grid-template-columns: repeat(auto-fill, minmax(5.5rem, 1fr)); gap: .4rem }
.times button { height: auto; min-height: 2.5rem; padding: .25rem .4rem; white-space: normal }
.times [aria-pressed=true] { background: var(--primary); color: var(--primary-foreground); font-weight: 700 }
