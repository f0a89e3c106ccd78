import icons { Icon }
import time
import ../../src/board { Row }
import ../../src/status { ShownMark }
import ./wording { due_text, displaced_text }

pub view StatusBadge(row: Row) {
  match row.status {
    :open => {
      if row.offers.is_empty() { <span class="badge">"No offers yet"</span> }
    }
    :covered => <span class="badge success">"Confirmed"</span>
    // Its mark goes beside the confirmed time, so it isn't read as a proposed one's.
    :off_schedule | :called_off => {}
    :overdue => <span class="badge warning">"Not ticked off"</span>
    :done => <span class="badge success"><Icon name={icons.check}/>"Done"</span>
    :uncovered => <span class="badge danger">"Uncovered"</span>
    :missed => <span class="badge danger">"Missed"</span>
  }
}

// This goes wherever a confirmed time is given. `day` is that time's.
pub view MarkBadge(mark: ShownMark?, day: time.Date) {
  if mark is some(found) {
    <span class="mark">
      match found {
        :due(miss, hours) => {
          <span class="badge danger">{miss.label}</span> " " <span>{due_text(hours, day)}</span>
        }
        :called_off(_) => <span class="badge danger">"Called off"</span>
      }
    </span>
  }
}

// The same, for the visit's own helper.
pub view OwnMark(mark: ShownMark?, day: time.Date) {
  <MarkBadge mark={mark} day={day}/>
  if mark is some(:called_off(dose)) {
    <span class="stay-away"><b>"Please don't come."</b> " {displaced_text(dose, day)}"</span>
  }
}
