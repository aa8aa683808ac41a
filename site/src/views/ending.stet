// The verdict. It isn't a dialog, so that the globe and the record stay in view.
import ../rules/colony { Outcome }
import ../rules/roll { founders }
import ../state/game
import ../state/selection
import ../words { colonists }
import ./people_panel { Tally }

table rank(population: Size) -> Str {
  0..=249   => "That's a foothold. At 250 it would be a town."
  250..=499 => "That's a town. At 500 it would be a nation."
  500..=999 => "That's a nation. At 1,000 it would be a world."
  else      => "That's a world of its own."
}

table headline(outcome: Outcome) -> Str {
  :grew     => "You outlasted the night, twice."
  :dwindled => "The lights are on, but fewer."
  :died_out => "The last light has gone out."
}

pub view Ending(outcome: Outcome) {
  live population = game.colony.population()

  <section id="ending" class="story" role="status">
    <h2>{headline(outcome)}</h2>
    <p>
      match outcome {
        :grew => "You win, with {colonists(@population)} after two orbits. {rank(@population)}"
        :dwindled => "You end with {colonists(@population)}, and it takes more than {founders} to win."
        :died_out => "The colony ended in year {game.year}. The sun will come back to empty rooms."
      }
    </p>
    <Tally/>
    <button class="primary" on.click={selection.ask_to_start_over()}>"Land again"</button>
  </section>
}
