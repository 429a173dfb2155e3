.figure { font-family: var(--font-heading); font-size: 2.25rem }
.alarming .figure { color: var(--destructive) }
.lost { display: grid; grid-template-columns: repeat(auto-fill, minmax(16rem, 1fr)); gap: 1rem; padding: 0; list-style: none; filter: grayscale(1) }
.lost li { margin: 0 }
.cards { --gap: 1rem; --column-width: 18rem; align-items: stretch; margin-top: 1.75rem }
.cards:empty { display: none }

@media (width < 48rem) {
  .stats { grid-template-columns: repeat(4, 1fr); gap: 0.75rem }
  .figure + dd { display: none }
}
