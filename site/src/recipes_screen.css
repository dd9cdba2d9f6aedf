.recipe { display: flex; flex: 1; flex-wrap: wrap; align-items: center; gap: .5rem 1rem; min-width: 0; padding-block: .35rem }
.about { flex: 1 1 12rem; min-width: 0; overflow-wrap: anywhere }
h2 { font-size: 1.1rem }
h2 span { font: .9rem var(--font-sans); margin-inline-start: .35rem }
