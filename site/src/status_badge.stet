import ../../src/board { Row }

pub view StatusBadge(row: Row) {
  match row.status {
    :open => {
      if row.offers.is_empty() { <span class="badge">"No offers yet"</span> }
    }
    :covered => <span class="badge success">"Confirmed"</span>
    :uncovered => <span class="badge danger">"Uncovered"</span>
    :missed => <span class="badge danger">"Missed"</span>
  }
}
