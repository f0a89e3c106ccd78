// Links to the visits that need attention.
import ../../src/board { Board, Row }

pub view Alerts(trip: Board) {
  live uncovered = trip.rows.filter(row => row.status is :uncovered)
  live overdue = trip.rows.filter(row => row.status is :overdue and not row.is_over)

  <Alert
    class="danger uncovered"
    title="{@uncovered.size.with_noun("visit needs", "visits need")} someone"
    rows={@uncovered}
  />
  <Alert class="warning overdue" title="Not ticked off yet" rows={@overdue}/>
}

view Alert(title: Str, rows: List<Row>, ...div) {
  if not rows.is_empty() {
    <div class="alert" ...>
      <div>
        <strong>{title}</strong>
        <ul>
          for row in rows {
            <li><a href="#visit-{row.number}">{row.slot.label()}</a></li>
          }
        </ul>
      </div>
    </div>
  }
}
