import widgets/dialog
import widgets/shortcuts
import ../rules/calendar { game_years, orbit_years }
import ../rules/colonist { warm_enough_for_children, warm_enough_to_live }
import ../rules/equipment { kilowatts_a_miner, kilowatts_a_resident }
import ../rules/ice { tonnes_a_percent }
import ../rules/roll { founders }
import ../state/commands
import ../words { tonnes }

pub view Help() {
  <dialog.Dialog class="help" aria-label="How to play" on.close={commands.close_help()}>
    <h2 tabindex="-1" autofocus>"Follow the light"</h2>
    <p>
      "Uranus and its moon Titania lie on their sides, so the sun wanders from pole to pole and back "
      "every {orbit_years} years. Reach year {game_years} with more than {founders} colonists."
    </p>
    <div class="topics">
      <section>
        <h3>"Light"</h3>
        "A solar field works only while the sun is above its horizon, and nothing stores power. "
        "Around an equinox everywhere has nights, so you'll need fields on every side of the moon."
      </section>
      <section>
        <h3>"Power"</h3>
        "Cable loses 3% every 100 km. Each resident needs {kilowatts_a_resident} kW, and each miner "
        "{kilowatts_a_miner} more. Connected homes are always served before mines, so your income fails first."
      </section>
      <section>
        <h3>"People"</h3>
        "Children are born where there are free beds, and homes get {warm_enough_for_children}% of their power. "
        "Below {warm_enough_to_live}%, people begin to die. A move needs beds at the far end, and years of savings."
      </section>
      <section>
        <h3>"Ice"</h3>
        "A site starts with {tonnes(tonnes_a_percent)} for each percent of its richness, and each credit mined takes one. "
        "With a quarter left it's thin, and earns half. With none it's worked out, and its mines stop for good."
      </section>
      <section>
        <h3>"Moving on"</h3>
        "The bars on the map show the ice that's left. Move people while you can still pay their fares. "
        "Then salvage buildings and take up cables for half their value, unless homes need their power."
      </section>
      <section>
        <h3>"Diverting"</h3>
        "The Colony tab can divert a whole convoy to any site with beds for it, except the one that it left. "
        "Each traveler pays the fare from the old destination to the new, with no refund. "
        "They arrive when a move between those two would, or when they were due, whichever is later."
      </section>
      <section>
        <h3>"Age"</h3>
        "Equipment loses a point of condition a year, until you refit it. Fields and mines make less, and "
        "habitats and cables waste more. The forecast assumes today's people and no refits, and uses up the ice."
      </section>
    </div>
    <shortcuts.Sheet commands={commands.all}/>
    <button class="primary" on.click={commands.close_help()}>"Back to the colony"</button>
  </dialog.Dialog>
}
