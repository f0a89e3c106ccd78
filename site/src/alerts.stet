// Links to the visits that need attention.
import ../../src/board { Board, Row }

pub view Alerts(trip: Board) {
  live uncovered = trip.rows.filter(row => row.status is :uncovered)

  // Once a later visit has been made, an earlier lapse is only history.
  live since = trip.rows.last_where(row => row.status is :done)?.number else trip.rows[0].number
  live recent = trip.rows.filter(row => row.number >= @since)

  <Alert
    class="danger uncovered"
    title="{@uncovered.size.with_noun("visit needs", "visits need")} someone"
    rows={@uncovered}
  />
  <Alert
    class="danger missed"
    title="Missed. Ask the vet about the next visit"
    rows={@recent.filter(row => row.status is :missed)}
  />
  <Alert
    class="warning overdue"
    title="Not ticked off yet"
    rows={@recent.filter(row => row.status is :overdue)}
  />
}

view Alert(title: Str, rows: List<Row>, ...div) {
  if not rows.is_empty() {
    <div class="alert" ...>
      <div>
        <strong>{title}</strong>
        <ul>
          for row in rows {
            <li><a href="#visit-{row.number}">{row.slot.label()}</a></li>
          }
        </ul>
      </div>
    </div>
  }
}
