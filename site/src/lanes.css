.lanes { list-style: none; margin: 0; padding: 0 }

.lane, .ruler { display: grid; column-gap: .75rem; align-items: center; margin: 0; grid-template: "who track when" / 7.5rem minmax(0, 1fr) 8rem }
.picking .lane, .picking .ruler { grid-template: "who track when pick" "address address address address" / 7.5rem minmax(0, 1fr) 8rem 6.25rem }
.lane { min-height: 2.5rem }

.who { grid-area: who; display: flex; gap: .5rem; align-items: center; min-width: 0 }
.name { overflow: hidden; text-overflow: ellipsis; white-space: nowrap }
.chosen .name { font-weight: 600 }

/* An address wraps and is never cut short, since two may differ only at the end. */
.address { grid-area: address; margin: -.25rem 0 .875rem; padding-inline-start: 2.5rem; overflow-wrap: anywhere }

.when { grid-area: when; display: grid; font-size: .875rem; line-height: 1.25; font-variant-numeric: tabular-nums }
.misfit { color: var(--destructive) }

.pick { grid-area: pick }
.pick[aria-pressed=true] { background: var(--primary); border-color: var(--primary); color: var(--primary-foreground) }

/* On a phone, each drawing goes below its words. */
@media (width < 42rem) {
  .lane { grid-template: "who when" "track track" / minmax(0, 1fr) auto; padding-top: .375rem }
  .picking .lane { grid-template: "who when pick" "address address address" "track track track" / minmax(0, 1fr) auto auto }
  .address { margin-block: 0 .25rem }
  .ruler, .picking .ruler { grid-template: "track" / 1fr }
}
