.checkout { max-width: 50rem; margin-inline: auto }
form { order: 1; border-radius: 1rem }
@media (min-width: 56rem) { form { order: 0 } }
