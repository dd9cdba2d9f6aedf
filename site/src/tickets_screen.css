.rails { display: grid; grid-template-columns: repeat(auto-fit, minmax(min(14rem, 100%), 1fr)); gap: 1rem }
.rail { display: flex; flex-direction: column; gap: .75rem; min-height: 8rem; margin: 0; padding: .75rem; border: 0; border-radius: 1rem; background: var(--plate) }
h2 { display: flex; align-items: center; justify-content: space-between; margin: 0; padding-inline: .25rem }
.badge { background: var(--card); font-family: var(--font-sans); font-size: .9rem; font-weight: 700 }
p { margin: 1rem 0; text-align: center }
