.trip { display: grid; gap: 1.5rem; grid-template-columns: minmax(0, 1fr) 20rem; align-items: start }
h1 { overflow-wrap: anywhere }

@media (width < 60rem) {
  .trip { grid-template-columns: minmax(0, 1fr) }
}
