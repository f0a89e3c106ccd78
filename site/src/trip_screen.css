.trip { display: grid; gap: 1.25rem 1.5rem; grid-template: "top aside" auto "visits aside" 1fr / minmax(0, 1fr) 20rem; align-items: start }
.top { grid-area: top }
.visits { grid-area: visits }
aside { grid-area: aside }

header .row { flex-wrap: nowrap }
h1 { overflow-wrap: anywhere }

@media (width < 60rem) {
  .trip { grid-template: "top" "visits" "aside" / minmax(0, 1fr) }
  .trip.details-first { grid-template: "top" "aside" "visits" / minmax(0, 1fr) }
}
