.lanes { display: grid; gap: .25rem; list-style: none; margin: 0; padding: 0 }
.lane { display: flex; gap: .75rem; align-items: center; margin: 0 }
.who { display: flex; gap: .5rem; align-items: center; min-width: 0 }
.name { overflow: hidden; text-overflow: ellipsis; white-space: nowrap }
