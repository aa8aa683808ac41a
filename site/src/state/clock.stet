// The clock that moves the game on, and stops by itself for the cold and the ice.
import widgets/toasts
import ../rules/calendar { in_years, quarters_a_year }
import ../rules/history { ice_news }
import ../rules/stops { Told }
import ./game

pub table Speed | title: Str | quarters_a_second: F64 {
  paused        | "Pause"    | 0.0
  normal        | "Play"     | 2.0
  fast          | "Fast"     | 8.0
}

pub var speed = Speed.paused

// How far the clock has gone toward the next quarter, from 0 to 1.
var progress = 0.0

var told = Told([])

pub live exact_year = in_years(game.colony.now) + @progress / F64(quarters_a_year)

pub fn set_speed(chosen: Speed) {
  if game.colony.is_over() or chosen == @speed { return }
  @speed = chosen
  game.checkpoint()
}

pub fn skip_a_year() {
  @speed = :paused
  for _ in 0..quarters_a_year { game.pass_quarter() }
  if game.colony.now % quarters_a_year != 0 { game.checkpoint() }
}

// The game calls this when it's replaced by another.
pub fn reset() { (@speed, @progress, @told) = (:paused, 0.0, Told([])) }

// The game calls this after each change to its colony or its forecast. A task wouldn't do, since it
// could miss cold that ends and comes back within a skipped year.
pub fn follow_game() {
  @told = @told.eased_to(game.colds)
  if game.colony.is_over() { (@speed, @progress) = (:paused, 0.0) }
}

task run_clock {
  run while @speed != :paused

  var last_frame = await Window.next_frame()
  loop {
    now = await Window.next_frame()

    // A hidden tab gets no frames, and no years should pass behind the player's back.
    @progress += min(now - last_frame, 250.0) / 1000.0 * @speed.quarters_a_second
    last_frame = now
    pass_due_quarters()
  }
}

// The cold is checked before each quarter and after the last. So it's also checked after a stop for
// ice, which renews the forecast and may bring a new warning.
fn pass_due_quarters() {
  loop {
    stop_for_new_cold()
    if @progress < 1.0 { return }
    @progress -= 1.0
    ice_before = copy game.colony.ice
    game.pass_quarter()
    for news in ice_news(ice_before, game.colony.ice) { stop(news) }
  }
}

// One stop covers all the cold that stands after it, with any that its own forecast has found.
fn stop_for_new_cold() {
  cold = @told.news(game.colds) else return
  stop(cold.headline())
  @told = Told(game.colds)
}

fn stop(reason: Str) {
  if game.colony.is_over() { return }
  toasts.show("Paused. {reason}", kind: :warning)
  @progress = 0.0
  set_speed(:paused)
}
