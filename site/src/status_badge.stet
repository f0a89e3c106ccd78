import icons { Icon }
import ../../src/board { Row }

pub view StatusBadge(row: Row) {
  match row.status {
    :open => {
      if row.offers.is_empty() { <span class="badge">"No offers yet"</span> }
    }
    :covered => <span class="badge success">"Confirmed"</span>
    :overdue => <span class="badge warning">"Not ticked off"</span>
    :done => <span class="badge success"><Icon name={icons.check}/>"Done"</span>
    :uncovered => <span class="badge danger">"Uncovered"</span>
    :missed => <span class="badge danger">"Missed"</span>
  }
}
