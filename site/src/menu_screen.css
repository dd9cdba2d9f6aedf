h1 { font-size: clamp(1.8rem, 4vw, 2.6rem) }
h1 em { color: var(--primary-text) }
.sandwiches { display: grid; grid-template-columns: repeat(auto-fill, minmax(15.5rem, 1fr)); gap: 1rem; margin: 0; padding: 0; list-style: none }
