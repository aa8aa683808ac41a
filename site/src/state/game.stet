// The game that's being played, and the clock that moves it on.
import extra/undo
import ../rules/calendar { in_years, quarters_a_year, whole_years }
import ../rules/history { History }
import ../rules/orders { Order }

pub table Speed | title: Str | quarters_a_second: F64 {
  paused        | "Pause"    | 0.0
  normal        | "Play"     | 2.0
  fast          | "Fast"     | 8.0
}

pub var history = History()
pub var speed = Speed.paused

// How far the clock has gone toward the next quarter, from 0 to 1.
var progress = 0.0

// Orders can be taken back until time moves on.
var undo_steps = undo.History<History>.new(max_steps: 50)

pub live can_undo = @undo_steps.can_undo()
pub live colony = @history.colony
pub live survey = @colony.survey()
pub live day = @survey.day()
pub live convoys = @colony.roll.convoys()
pub live year = whole_years(@colony.now)
pub live exact_year = in_years(@colony.now) + @progress / F64(quarters_a_year)

pub fn give(order: Order) {
  before = copy @history
  @history.carry_out(order)
  @undo_steps.record(before)
}

pub fn take_back() { @undo_steps.undo(edit @history) }

pub fn set_speed(chosen: Speed) {
  @speed = if @colony.is_over() { :paused } else { chosen }
}

pub fn skip_a_year() {
  set_speed(:paused)
  for _ in 0..quarters_a_year { pass_quarter() }
}

fn pass_quarter() {
  @history.pass_quarter()
  @undo_steps.clear()
  if @colony.is_over() { stop_the_clock() }
}

fn stop_the_clock() {
  set_speed(:paused)
  @progress = 0.0
}

task run_clock {
  run while @speed != :paused

  var last_frame = await Window.next_frame()
  loop {
    now = await Window.next_frame()

    // A hidden tab gets no frames, and no years should pass behind the player's back.
    @progress += min(now - last_frame, 250.0) / 1000.0 * @speed.quarters_a_second
    last_frame = now
    while @progress >= 1.0 {
      @progress -= 1.0
      pass_quarter()
    }
  }
}
