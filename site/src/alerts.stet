// Links to the visits that need attention.
import ../../share/slots { Slot }
import ../../src/board { Board }
import ./wording { called_off_text, mark_aside }

pub view Alerts(trip: Board) {
  live warnings = trip.warnings

  if not @warnings.called_off.is_empty() { <CalledOffAlert trip={trip}/> }
  if not @warnings.off_schedule.is_empty() { <OffScheduleAlert trip={trip}/> }
  <Alert
    class="danger uncovered"
    title="{@warnings.uncovered.size.with_noun("visit needs", "visits need")} someone"
    slots={@warnings.uncovered}
  />
  <Alert
    class="danger missed"
    title="Missed. Ask the vet about the next visit"
    slots={@warnings.missed}
  />
  <Alert class="warning overdue" title="Not ticked off yet" slots={@warnings.overdue}/>
}

view CalledOffAlert(trip: Board) {
  <div class="alert danger called-off">
    <div>
      <strong>"Called off"</strong>
      <ul>
        for row in trip.rows if trip.warnings.called_off.has(row.slot) {
          some(:called_off(dose)) = row.mark else continue
          <li>
            <a href="#visit-{row.number}">{row.slot.label()}</a>
            ". {called_off_text(dose, row.slot.date)}"
          </li>
        }
      </ul>
      if trip.is_owner { <p>"Ask the vet about the next dose."</p> }
    </div>
  </div>
}

view OffScheduleAlert(trip: Board) {
  <div class="alert danger off-schedule">
    <div>
      <strong>"Off schedule"</strong>
      <ul>
        for row in trip.rows if trip.warnings.off_schedule.has(row.slot) {
          <li>
            <a href="#visit-{row.number}">{row.slot.label()}</a>
            {mark_aside(row.mark, row.slot.date)}
          </li>
        }
      </ul>
      <p>
        if trip.is_owner {
          "Let times move or swap helpers, and confirm. "
        } else {
          "{trip.owner} can move times or swap helpers. "
        }
        "If nothing fits, ask the vet."
      </p>
    </div>
  </div>
}

view Alert(title: Str, slots: List<Slot>, ...div) {
  if not slots.is_empty() {
    <div class="alert" ...>
      <div>
        <strong>{title}</strong>
        <ul>
          for slot in slots key slot.number() {
            <li><a href="#visit-{slot.number()}">{slot.label()}</a></li>
          }
        </ul>
      </div>
    </div>
  }
}
