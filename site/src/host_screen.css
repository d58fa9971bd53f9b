.desk { display: grid; grid-template-columns: minmax(0, 1fr); gap: 1.5rem 2rem; align-items: start }

@media (min-width: 60rem) {
  .desk { grid-template: auto 1fr / minmax(0, 1fr) 21rem }
  .desk > aside { grid-area: 1 / 2 / 3 }
}
