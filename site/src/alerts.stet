// Links to the visits that need attention.
import ../../share/slots { Slot }
import ../../src/board { Board, Row }
import ../../src/home_clock { WallTime }
import ./wording { day_text, mark_aside, displaced_text, time_text }

pub view Alerts(trip: Board) {
  live warnings = trip.warnings

  if trip.rows.first_where(it => it.slot == @warnings.double_dose) is some(row) {
    <DoubleDoseAlert row={row}/>
  }
  <DisplacedAlert class="called-off" title="Called off" trip={trip} slots={@warnings.called_off}/>
  <DisplacedAlert
    class="not-needed"
    title="Uncovered, and nobody should come"
    trip={trip}
    slots={@warnings.uncovered_and_displaced}
  />
  if not @warnings.off_schedule.is_empty() { <OffScheduleAlert trip={trip}/> }
  <Alert
    class="danger uncovered"
    title="{@warnings.needing_someone.size.with_noun("visit needs", "visits need")} someone"
    slots={@warnings.needing_someone}
  />
  <Alert
    class="danger missed"
    title="Missed. Ask the vet about the next visit"
    slots={@warnings.missed}
  />
  <Alert class="warning overdue" title="Not ticked off yet" slots={@warnings.overdue}/>
}

view DoubleDoseAlert(row: Row) {
  report = row.report else return
  earlier = report.too_close_to else return

  <div class="alert danger close-doses">
    <div>
      <strong>"Two doses too close together"</strong>
      <ul>
        <li>
          <a href="#visit-{row.number}">"{dose_text(earlier)} and {dose_text(report.came)}"</a>
        </li>
      </ul>
      <p>"Ask the vet now."</p>
    </div>
  </div>
}

fn dose_text(dose: WallTime) -> Text { "{day_text(dose.date)}, {time_text(dose)}" }

// Lists visits whose place a late dose has taken.
view DisplacedAlert(title: Str, trip: Board, slots: List<Slot>, ...div) {
  if not slots.is_empty() {
    <div class="alert danger" ...>
      <div>
        <strong>{title}</strong>
        <ul>
          for row in trip.rows if slots.has(row.slot) {
            dose = row.displaced_by else continue
            <li>
              <a href="#visit-{row.number}">{row.slot.label()}</a>
              ". {displaced_text(dose, row.slot.date)}"
            </li>
          }
        </ul>
        if trip.is_owner { <p>"Ask the vet about the next dose."</p> }
      </div>
    </div>
  }
}

view OffScheduleAlert(trip: Board) {
  <div class="alert danger off-schedule">
    <div>
      <strong>"Off schedule"</strong>
      <ul>
        for row in trip.rows if trip.warnings.off_schedule.has(row.slot) {
          <li>
            <a href="#visit-{row.number}">{row.slot.label()}</a>
            {mark_aside(row.mark, row.slot.date)}
          </li>
        }
      </ul>
      <p>
        if trip.is_owner {
          "Let times move or swap helpers, and confirm. "
        } else {
          "{trip.owner} can move times or swap helpers. "
        }
        "If nothing fits, ask the vet."
      </p>
    </div>
  </div>
}

view Alert(title: Str, slots: List<Slot>, ...div) {
  if not slots.is_empty() {
    <div class="alert" ...>
      <div>
        <strong>{title}</strong>
        <ul>
          for slot in slots key slot.number() {
            <li><a href="#visit-{slot.number()}">{slot.label()}</a></li>
          }
        </ul>
      </div>
    </div>
  }
}
