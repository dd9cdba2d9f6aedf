@import "stet/look";

@palette { color: #2c6a3f; gray: warm }

:root {
  --font-heading: "Iowan Old Style", Palatino, Georgia, "Liberation Serif", serif;
  --font-size: 15px;
  --background: light-dark(#fcf9f2, #161512);
  --plate: light-dark(#f7ecd2, #332e22);
  --tomato: light-dark(#b3321f, #ff9783);
  --mustard: #f3c242;
  --on-mustard: #3a2b00;
}

/* The deli's awning. */
body::before {
  content: "";
  display: block;
  height: .6rem;
  background: repeating-linear-gradient(90deg, #2c6a3f 0 2rem, #f7ecd2 0 4rem);
}

h2, .brand { font-family: var(--font-heading); font-size: 1.25rem }
.brand:only-child { margin-inline: 0 auto }

/* On a tablet, the staff's six links leave no room for the deli's name. */
@media (min-width: 48rem) and (max-width: 63rem) {
  .shell > header:has(nav > :nth-child(6)) .brand span { position: absolute; clip-path: inset(50%) }
}

.sign-in { width: 100%; max-width: 24rem; margin-inline: auto }
.sign-in button { width: 100% }
.signed-out { visibility: hidden }
.sign-in-again { width: 26rem; border: 0; background: none; box-shadow: none }
.sign-in-again[open] { display: grid; gap: 1rem }
.sign-in-again > .row { order: -1 }
.sign-in-again::backdrop { background: var(--background) }
fieldset[name=code] { display: contents }

.zone :is(input, :has(> input)) { width: 100% }

.batch { display: grid; grid-template-columns: 4.5rem auto; justify-content: start; gap: .4rem }
.batch :is(.field-error, .form-error) { grid-area: 2 / span 2; max-width: 11rem; white-space: normal }

/* A main column with a panel beside it, or under it on a narrow screen. */
.with-bag, .with-blockers { display: grid; grid-template-columns: minmax(0, 1fr); align-items: start; gap: 1.5rem }
@media (min-width: 56rem) { .with-bag { grid-template-columns: minmax(0, 1fr) 19rem } }
@media (min-width: 72rem) { .with-blockers { grid-template-columns: minmax(0, 1fr) 19rem } }
