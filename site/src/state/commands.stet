// The keyboard's shortcuts.
import widgets/shortcuts { Command }
import ./clock
import ./game
import ./selection

pub type Action = play | fast | skip | undo | cancel | help

pub live all = [
  Command { id: Action.play, label: "Play or pause", keys: "p" },
  Command { id: Action.fast, label: "Play fast", keys: "f" },
  Command { id: Action.skip, label: "Skip a year", keys: "y" },
  Command { id: Action.undo, label: "Undo an order", keys: "mod+z" },
  Command { id: Action.cancel, label: "Cancel a cable, a move or a diversion", keys: "escape" },
  Command { id: Action.help, label: "Show this help", keys: "?" },
]

pub var shows_help = false
var listener = shortcuts.Listener()

pub fn press(key: KeyEvent) {
  match @listener.press(key, @all) else return {
    :play => clock.set_speed(if clock.speed == :paused { :normal } else { :paused })
    :fast => clock.set_speed(:fast)
    :skip => clock.skip_a_year()
    :undo => game.take_back()
    :cancel => selection.drop_plan()
    :help => open_help()
  }
}

pub fn open_help() {
  clock.set_speed(:paused)
  @shows_help = true
}

pub fn close_help() { @shows_help = false }
