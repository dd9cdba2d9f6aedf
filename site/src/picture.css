.picture { display: block; width: 100%; height: var(--picture-height, 6.75rem); stroke-width: 2; stroke-linejoin: round; stroke-linecap: round }
.swatch { display: inline-block; flex: none; width: 1rem; height: 1rem; border: 2px solid; border-radius: 50%; vertical-align: -.15em; margin-inline-end: .5rem }

@media (prefers-reduced-motion: no-preference) {
  g { transition: transform .2s ease-out }
}
