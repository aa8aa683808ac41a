// The column beside the globe: what needs attention, and the map of sites.
import icons { Icon }
import ../rules/roll { founders }
import ../state/clock
import ../state/game
import ../state/selection
import ./ending { Ending }
import ./site_map { SiteMap }

pub view Guide() {
  <aside>
    <div class="notes" tabindex="-1">
      if game.colony.now == 0 { <Welcome/> }
      if game.colony.outcome() is some(outcome) { <Ending outcome={outcome}/> }
      for advice in game.advice {
        <button
          class="plain advice is-{advice.urgency.name}"
          on.click={selection.go_to(advice.site)}
        >
          <b>{advice.headline}</b>
          <small>{advice.remedy}</small>
        </button>
      }
    </div>
    <SiteMap/>
  </aside>
}

view Welcome() {
  <section class="story">
    if game.is_save_unreadable {
      <p id="unread" class="danger" role="alert">
        "Your saved colony couldn't be read. This is a new one."
      </p>
    }
    <h2>"The sun won't set for a generation."</h2>
    <p>
      "Then it won't rise for forty years. Bring Titania's {founders} settlers through two orbits, and end with more than you began."
    </p>
    <button class="primary" on.click={clock.set_speed(:normal)}>
      <Icon name={icons.play}/>"Let the years pass"
    </button>
  </section>
}
