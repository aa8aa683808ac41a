// The game that's being played, with its saving and its undo.
import storage
import extra/undo
import ../rules/advice { advise }
import ../rules/calendar { quarters_a_year, whole_years }
import ../rules/cold { find_colds }
import ../rules/forecast { forecast }
import ../rules/history { History }
import ../rules/orders { Order }
import ./clock

live saved =
  storage.slot("forty-years-of-daylight", History(), on.outside_change: follow_other_tab())

pub var history = @saved.value

// The forecast is too costly to redo every quarter, so it's renewed at each checkpoint.
pub var outlooks = forecast(@history.colony)

// Orders can be taken back until time moves on.
var undo_steps = undo.History<History>.new(max_steps: 50)

pub live is_save_unreadable = @saved.is_unreadable
pub live can_undo = @undo_steps.can_undo()
pub live colony = @history.colony
pub live survey = @colony.survey()
pub live day = @survey.day()
pub live colds = find_colds(@colony, @day, @outlooks)
pub live advice = advise(@colony, @survey, @day, @colds)
pub live convoys = @colony.roll.convoys()
pub live year = whole_years(@colony.now)

pub fn give(order: Order) {
  before = copy @history
  @history.carry_out(order)
  @undo_steps.record(before)
  checkpoint()
}

pub fn take_back() {
  if @undo_steps.undo(edit @history) { checkpoint() }
}

pub fn pass_quarter() {
  @history.pass_quarter()
  @undo_steps.clear()
  finish_change(is_checkpoint: @colony.is_over() or @colony.now % quarters_a_year == 0)
}

// There's one at each order, undo, change of speed and new year, and when the game ends.
pub fn checkpoint() { finish_change() }

// Every change to the game in play ends here. The clock comes last, since it reads the forecast.
fn finish_change(is_checkpoint: Bool = true) {
  if is_checkpoint {
    @outlooks = forecast(@colony)
    @saved.set(@history)
  }

  clock.follow_game()
}

pub fn start_over() {
  load(History())
  @saved.set(@history)
}

// Two tabs share one colony, so a tab stops its own clock when the other one moves on.
fn follow_other_tab() { load(@saved.value) }

fn load(take loaded: History) {
  @history = loaded
  @outlooks = forecast(@colony)
  @undo_steps.clear()
  clock.reset()
}
