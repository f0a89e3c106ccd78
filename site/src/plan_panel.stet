// Tells the owner how the plan stands, and what to do next.
import icons { Icon }
import ../../src/board { Board }
import ../../src/plans { Problem, Proposal }
import ./wording { time_text, window_text }

pub view PlanPanel(trip: Board, proposal: Proposal) {
  <section class="card stack plan" class.stuck={proposal.problem is not none} aria-label="The plan">
    if proposal.problem is some(problem) {
      <ProblemNotice problem={problem}/>
    } else {
      <Progress trip={trip} proposal={proposal}/>
    }
  </section>
}

view Progress(trip: Board, proposal: Proposal) {
  live unoffered = trip.rows.count(row => row.offers.is_empty())

  <h2>"{proposal.pick_count} of {trip.rows.size.with_noun("visit", "visits")} picked"</h2>
  <progress aria-label="Visits picked" max={trip.rows.size} value={proposal.pick_count}></progress>
  <p class="muted">
    if @unoffered == trip.rows.size {
      "Send your friends the link, and their offers will appear here."
    } else if @unoffered > 0 {
      "Pick one offer for each visit. There are no offers yet for {@unoffered} of them."
    } else {
      "Pick one offer for each visit. Nobody is given a time until you confirm."
    }
  </p>
}

view ProblemNotice(problem: Problem) {
  <h2 role="status"><Icon name={icons.triangle_alert}/>"{problem.slot.label()} can't work"</h2>
  <p>{explanation(problem)}</p>
  <a href="#visit-{problem.slot.number()}">"Go to that visit"</a>
}

pub fn explanation(problem: Problem) -> Text {
  due = "After the visits before it, it's due {window_text(problem.due)}"
  match problem.cause {
    :passed =>
      "Its time has passed. Edit the trip, and set the last visit to the latest one that was made."
    :offer(name, window) => "{due}, but {name} can only come {window_text(window)}. Pick another offer here or earlier, or ask for a wider window."
    :confirmed(name, time) => "{due}, but {name} is confirmed for {time_text(time)}. Pick another offer earlier, or let {name}'s time move."
    :part_of_day =>
      "{due}, which isn't in the {problem.slot.part.name}. Pick another offer earlier."
  }
}
