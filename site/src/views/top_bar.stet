// The colony's main figures, and the controls for time.
import icons { Icon }
import ../rules/calendar { game_years, in_years }
import ../rules/cold { counts_as_cold }
import ../rules/sky { sun_latitude }
import ../state/clock { Speed }
import ../state/commands
import ../state/game
import ../state/selection
import ../words { latitude_text, money }

pub view TopBar() {
  live overhead = sun_latitude(in_years(game.colony.now)).round().to_int_clamped(-90, 90)
  live warmth = game.day.least_warmth()
  live is_anyone_home = game.colony.roll.people.any(person => person.place is :settled(_))

  <header>
    <h1>"Forty Years " <span>"of Daylight"</span></h1>
    <dl>
      <div><dt>"Year"</dt><dd id="year">"{game.year}" <small>" of {game_years}"</small></dd></div>
      <div><dt>"Sun over"</dt><dd id="sun">{latitude_text(@overhead)}</dd></div>
      <div>
        <dt>"Colonists"</dt><dd id="population">{game.colony.population().with_commas()}</dd>
      </div>
      <div><dt>"Credits"</dt><dd id="credits">{money(game.colony.credits)}</dd></div>
      <div>
        <dt>"Income"</dt><dd id="income">{money(game.day.yearly_income())} <small>"/yr"</small></dd>
      </div>
      <div tabindex="0" data-tip="The share of their power that the coldest homes get">
        <dt>"Warmth"</dt>
        <dd id="warmth" class.danger={counts_as_cold(@warmth)}>
          if @is_anyone_home { "{@warmth}%" } else { "–" }
        </dd>
      </div>
    </dl>
    <div class="controls">
      <TimeControls/>
      <div class="tools">
        <button
          class="ghost icon"
          aria-label="Undo"
          data-tip="Undo an order"
          disabled={not game.can_undo}
          on.click={game.take_back()}
        >
          <Icon name={icons.undo_2}/>
        </button>
        <button
          class="ghost icon"
          aria-label="New colony"
          data-tip="New colony"
          on.click={selection.ask_to_start_over()}
        >
          <Icon name={icons.rocket}/>
        </button>
        <button
          class="ghost icon"
          aria-label="Help"
          data-tip="How to play"
          on.click={commands.open_help()}
        >
          <Icon name={icons.circle_question_mark}/>
        </button>
      </div>
    </div>
  </header>
}

view TimeControls() {
  <div class="segmented" role="group" aria-label="Speed">
    for speed in Speed.all {
      <button
        aria-label={speed.title}
        data-tip={speed.title}
        aria-pressed={clock.speed == speed}
        disabled={game.colony.is_over()}
        on.click={clock.set_speed(speed)}
      >
        match speed {
          :paused => <Icon name={icons.pause}/>
          :normal => <Icon name={icons.play}/>
          :fast => <Icon name={icons.fast_forward}/>
        }
      </button>
    }
  </div>
  <button disabled={game.colony.is_over()} on.click={clock.skip_a_year()}>"+1 year"</button>
}
