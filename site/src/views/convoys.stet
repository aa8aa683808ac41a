// The convoys that are on the road, and the form that diverts one.
import ../rules/calendar { in_months }
import ../state/game
import ../state/selection
import ./planner { PlanForm }

pub view Convoys() {
  <section id="convoys" tabindex="-1">
    <h2>"Convoys"</h2>
    if selection.plan is some(plan) and plan.purpose is :divert(journey) {
      <PlanForm key={journey} plan={plan}/>
    }
    if game.convoys.is_empty() { <p class="muted">"Nobody is on the road."</p> }
    <ul class="list">
      for convoy in game.convoys key convoy.journey {
        journey = convoy.journey
        people = convoy.people.with_noun("person", "people")
        route = "{people} from {journey.from.title}, bound for {journey.to.title}"
        time = "{in_months(journey.arrives - game.colony.now)} months left"
        <li>
          <div><span>{route}</span><small>{time}</small></div>
          <button
            class="small"
            aria-description="{route}, {time}"
            on.click={selection.begin_plan(:divert(journey))}
          >
            "Divert…"
          </button>
        </li>
      }
    </ul>
  </section>
}
