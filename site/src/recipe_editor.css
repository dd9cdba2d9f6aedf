form { max-width: 40rem }
.pair { display: grid; grid-template-columns: 1fr 7.5rem; gap: 1rem }
.filling { display: flex; flex-wrap: wrap; align-items: center; gap: .25rem 1.25rem }
.filling strong { flex: 1 1 9rem }
.portions { display: flex; align-items: center; gap: .5rem; font-weight: normal }
.portions input { width: 3.25rem; text-align: center }

@media (max-width: 36rem) {
  .filling { justify-content: space-between; padding-bottom: .75rem; border-bottom: 1px dashed var(--border) }
  .filling strong { flex-basis: 100% }
}
