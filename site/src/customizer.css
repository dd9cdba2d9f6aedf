.customizer { width: 30rem }
.plate { --picture-height: 9rem; margin-bottom: 1rem; padding: 1rem 1rem .5rem; border-radius: .75rem; background: var(--plate) }
h2 { font-size: 1.5rem }
ul { margin: .5rem 0; padding: 0; list-style: none }
li, .how-many { display: flex; align-items: center; justify-content: space-between; gap: .75rem; margin: 0; padding-block: .5rem }
li { border-bottom: 1px dashed var(--border); font-weight: 600; overflow-wrap: anywhere }
small { display: block; margin-inline-start: 1.5rem; color: var(--muted-foreground); font-weight: normal }
.segmented, .stepper { flex: none }
[role=status] { margin: 0; color: var(--primary-text); font-weight: 700 }
.impossible { color: var(--tomato) }
.stepper { display: flex; align-items: center }
output { width: 2.25rem; text-align: center; font-weight: 700 }
footer { margin-bottom: 0 }

@media (max-width: 30rem) {
  .customizer { padding: 1rem }
  .plate { --picture-height: 6.5rem }
  .segmented button { padding-inline: .5rem; font-size: .85rem }
  small { margin-inline-start: 0 }
}
