@import "stet/look";

@palette { color: #2c6a3f; gray: warm }

.sign-in { width: 100%; max-width: 24rem; margin-inline: auto }
.signed-out { visibility: hidden }
.sign-in-again { width: 26rem; border: 0; background: none; box-shadow: none }
.sign-in-again[open] { display: grid; gap: 1rem }
.sign-in-again > .row { order: -1 }
.sign-in-again::backdrop { background: var(--background) }
fieldset[name=code] { display: contents }

.batch { display: grid; grid-template-columns: 4.5rem auto; justify-content: start; gap: .4rem }
.batch :is(.field-error, .form-error) { grid-area: 2 / span 2; max-width: 11rem; white-space: normal }
