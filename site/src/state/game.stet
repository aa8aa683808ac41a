// The game that's being played, and the clock that moves it on.
import storage
import extra/undo
import widgets/toasts
import ../rules/advice { advise }
import ../rules/calendar { in_years, quarters_a_year, whole_years }
import ../rules/cold { find_colds }
import ../rules/forecast { forecast }
import ../rules/history { History, ice_news }
import ../rules/orders { Order }
import ../rules/stops { Told }

pub table Speed | title: Str | quarters_a_second: F64 {
  paused        | "Pause"    | 0.0
  normal        | "Play"     | 2.0
  fast          | "Fast"     | 8.0
}

live saved =
  storage.slot("forty-years-of-daylight", History(), on.outside_change: follow_other_tab())

pub var history = @saved.value
pub var speed = Speed.paused

// The forecast is too costly to redo every quarter, so it's renewed at each checkpoint.
pub var outlooks = forecast(@history.colony)

// How far the clock has gone toward the next quarter, from 0 to 1.
var progress = 0.0

var told = Told([])

// Orders can be taken back until time moves on.
var undo_steps = undo.History<History>.new(max_steps: 50)

pub live is_save_unreadable = @saved.is_unreadable
pub live can_undo = @undo_steps.can_undo()
pub live colony = @history.colony
pub live survey = @colony.survey()
pub live day = @survey.day()
pub live colds = find_colds(@colony, @day, @outlooks)
pub live advice = advise(@colony, @survey, @day, @colds)
pub live convoys = @colony.roll.convoys()
pub live year = whole_years(@colony.now)
pub live exact_year = in_years(@colony.now) + @progress / F64(quarters_a_year)

pub fn give(order: Order) {
  before = copy @history
  @history.carry_out(order)
  @undo_steps.record(before)
  checkpoint()
}

pub fn take_back() {
  if @undo_steps.undo(edit @history) { checkpoint() }
}

pub fn start_over() {
  load(History())
  checkpoint()
}

// Two tabs share one colony, so a tab stops its own clock when the other one moves on.
fn follow_other_tab() { load(@saved.value) }

fn load(take loaded: History) {
  @history = loaded
  @outlooks = forecast(@colony)
  @speed = :paused
  @progress = 0.0
  @told = Told([])
  @undo_steps.clear()
}

// This is done at each order, each pause and each new year.
fn checkpoint() {
  @outlooks = forecast(@colony)
  @saved.set(@history)
  forget_ended_cold()
}

// This follows each change to the colony or its forecast, so cold that comes back is news again.
fn forget_ended_cold() { @told = @told.eased_to(@colds) }

pub fn set_speed(chosen: Speed) {
  if @colony.is_over() or chosen == @speed { return }
  @speed = chosen
  checkpoint()
}

pub fn skip_a_year() {
  @speed = :paused
  for _ in 0..quarters_a_year { pass_quarter() }
  if @colony.now % quarters_a_year != 0 { checkpoint() }
}

fn pass_quarter() {
  @history.pass_quarter()
  @undo_steps.clear()
  if @colony.is_over() { (@speed, @progress) = (:paused, 0.0) }
  if @colony.is_over() or @colony.now % quarters_a_year == 0 { checkpoint() }
  forget_ended_cold()
}

fn stop_clock(reason: Str) {
  if @colony.is_over() { return }
  toasts.show("Paused. {reason}", kind: :warning)
  @progress = 0.0
  set_speed(:paused)
}

// Stops the clock for any cold that it hasn't yet stopped for. One stop covers all that stands.
fn heed_advice() {
  cold = @told.news(@colds) else return
  stop_clock(cold.headline())
  @told = Told(@colds)
}

task run_clock {
  run while @speed != :paused

  var last_frame = await Window.next_frame()
  loop {
    now = await Window.next_frame()

    // A hidden tab gets no frames, and no years should pass behind the player's back.
    @progress += min(now - last_frame, 250.0) / 1000.0 * @speed.quarters_a_second
    last_frame = now
    heed_advice()
    while @progress >= 1.0 {
      @progress -= 1.0
      ice_before = copy @colony.ice
      pass_quarter()
      for news in ice_news(ice_before, @colony.ice) { stop_clock(news) }

      // This comes last, since a stop renews the forecast, which may bring a new warning of cold.
      heed_advice()
    }
  }
}
