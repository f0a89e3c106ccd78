// Tells the owner how the plan stands, and what to do next.
import calls
import icons { Icon }
import widgets/toasts
import ../../src/board { Board }
import ../../src/plans { Change, Problem, Proposal }
import ../../src/status { ShownMark }
import ./alerts { Alerts }
import ./wording { mark_aside, displaced_text, time_text, window_text }

pub view PlanPanel(trip: Board, proposal: Proposal) {
  <section
    class="card stack panel plan"
    class.stuck={proposal.problem is not none}
    aria-label="The plan"
  >
    if proposal.problem is some(problem) {
      <ProblemNotice trip={trip} problem={problem}/>
    } else if not trip.is_confirmed and proposal.pick_count < trip.rows.size {
      <Progress trip={trip} proposal={proposal}/>
    } else if proposal.pick_count > 0 {
      <ReadyToConfirm trip={trip} changes={proposal.changes}/>
    } else {
      <Confirmed trip={trip}/>
    }
    <Alerts trip={trip}/>
  </section>
}

view ReadyToConfirm(trip: Board, changes: List<Change>) {
  live decision = calls.deciding_on(changes)

  fn confirm() {
    await Server.plans.confirm(trip.id, @decision.seen)
    toasts.show("Confirmed. Your helpers can now see their times.", kind: :success)
  }

  if trip.is_confirmed {
    <h2>"{changes.size.with_noun("change", "changes")} to confirm"</h2>
    <ul class="changes">
      for change in changes {
        <li>{change_text(change, trip.rows.first_where(it => it.slot == change.slot)?.mark)}</li>
      }
    </ul>
    <p class="muted">"Everyone else's time stays as it is."</p>
  } else {
    <h2>"Every visit fits"</h2>
    <p class="muted">
      "Check the times below. Confirming shows each helper theirs, and how to get in."
    </p>
  }
  <div>
    <button class="primary" on.click={await confirm()}>
      if trip.is_confirmed { "Confirm the changes" } else { "Confirm the plan" }
    </button>
  </div>
}

// `mark` is that of the time that the visit has now.
fn change_text(change: Change, mark: ShownMark?) -> Text {
  booking = change.booking
  person = if change.email is some(email) { "{booking.name} ({email})" } else { booking.name }
  text = "{change.slot.label()}: {person} at {time_text(booking.time)}"
  before = change.before else {
    if not change.was_due { return text }
    return "{text}. It was due earlier. Check first that nobody has been."
  }

  if before == booking { return "{text}, as before" }
  old_time = time_text(before.time) + mark_aside(mark, change.slot.date)
  if before.friend_id == booking.friend_id { return "{text}, moved from {old_time}" }
  if not change.was_due { return "{text}, in place of {before.name}" }
  "{text}, in place of {before.name}, who was due at {old_time}. Check first that they haven't been."
}

view Confirmed(trip: Board) {
  live covered = trip.rows.count(row => row.helper is not none)
  live done = trip.rows.count(row => row.status is :done)

  if trip.warnings.double_dose is not none {
    <h2><Icon name={icons.triangle_alert}/>"{trip.cat} may need the vet"</h2>
  } else if not trip.warnings.off_schedule.is_empty() {
    <h2><Icon name={icons.triangle_alert}/>"The plan needs mending"</h2>
  } else if not trip.warnings.called_off.is_empty() {
    <h2><Icon name={icons.triangle_alert}/>"A dose was very late"</h2>
  } else if @covered == trip.rows.size {
    <h2><Icon name={icons.circle_check}/>"Every visit is covered"</h2>
  } else {
    <h2>"{@covered} of {trip.rows.size.with_noun("visit", "visits")} covered"</h2>
  }
  <p class="muted">
    if @done > 0 {
      "{@done} of {trip.rows.size} made so far."
    } else {
      "A withdrawal never moves anyone else's time."
    }
  </p>
}

view Progress(trip: Board, proposal: Proposal) {
  live unoffered = trip.rows.count(row => row.offers.is_empty())

  <h2>"{proposal.pick_count} of {trip.rows.size.with_noun("visit", "visits")} picked"</h2>
  <progress aria-label="Visits picked" max={trip.rows.size} value={proposal.pick_count}></progress>
  <p class="muted">
    if @unoffered == trip.rows.size {
      "Send your friends the link, and their offers will appear here."
    } else if @unoffered > 0 {
      "Pick one offer for each visit. There are no offers yet for {@unoffered} of them."
    } else {
      "Pick one offer for each visit. Nobody is given a time until you confirm."
    }
  </p>
}

view ProblemNotice(trip: Board, problem: Problem) {
  live row = trip.rows.first_where(it => it.slot == problem.slot)

  <h2 role="status"><Icon name={icons.triangle_alert}/>"{problem.slot.label()} can't work"</h2>
  if problem.cause is :offer(_, _) and @row?.displaced_by is some(dose) {
    <p>"{displaced_text(dose, problem.slot.date)} Take back the pick for it."</p>
  } else {
    <p>{explanation(problem)}</p>
  }
  <a href="#visit-{problem.slot.number()}">"Go to that visit"</a>
}

pub fn explanation(problem: Problem) -> Text {
  due = "After the visits before it, it's due {window_text(problem.due)}"
  match problem.cause {
    :passed => "It's now too late to keep to the vet's limits. Take back any pick for it, or edit the trip and set the last visit to the latest one that was made."
    :offer(name, window) => "{due}, but {name} can only come {window_text(window)}. Pick another offer here or earlier, or ask for a wider window."
    :confirmed(name, time) => "{due}, but {name} is confirmed for {time_text(time)}. Pick another offer earlier, or let {name}'s time move."
    :part_of_day =>
      "{due}, which isn't in the {problem.slot.part.name}. Pick another offer earlier."
  }
}
