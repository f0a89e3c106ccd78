.trip-cards { display: grid; gap: 1rem; grid-template-columns: repeat(auto-fill, minmax(min(20rem, 100%), 1fr)); list-style: none; padding: 0 }
.trip-cards li { position: relative; display: grid; grid-template-columns: auto 1fr; gap: 1rem; align-items: center; overflow-wrap: anywhere }
.trip-cards li:hover { border-color: var(--primary) }
.trip-cards a { color: inherit; text-decoration: none }
.trip-cards a::after { content: ""; position: absolute; inset: 0 }
.standing { grid-column: 1 / -1; display: flex; flex-wrap: wrap; gap: .5rem; justify-content: space-between; align-items: center }
.badges { display: flex; flex-wrap: wrap; gap: .375rem }
.over { opacity: .7 }
