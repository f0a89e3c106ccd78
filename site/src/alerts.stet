// Links to the visits that need attention.
import ../../share/slots { Slot }
import ../../src/status { Warnings }

pub view Alerts(warnings: Warnings) {
  <Alert
    class="danger uncovered"
    title="{warnings.uncovered.size.with_noun("visit needs", "visits need")} someone"
    slots={warnings.uncovered}
  />
  <Alert
    class="danger missed"
    title="Missed. Ask the vet about the next visit"
    slots={warnings.missed}
  />
  <Alert class="warning overdue" title="Not ticked off yet" slots={warnings.overdue}/>
}

view Alert(title: Str, slots: List<Slot>, ...div) {
  if not slots.is_empty() {
    <div class="alert" ...>
      <div>
        <strong>{title}</strong>
        <ul>
          for slot in slots key slot.number() {
            <li><a href="#visit-{slot.number()}">{slot.label()}</a></li>
          }
        </ul>
      </div>
    </div>
  }
}
