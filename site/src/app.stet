// Forty Years of Daylight: a colony on Titania follows the sun from pole to pole.
import site
import widgets/dialog
import widgets/toasts
import widgets/tooltips
import ./state/game
import ./state/selection
import ./state/commands
import ./views/help { Help }
import ./views/globe { Globe }
import ./views/guide { Guide }
import ./views/record { Record }
import ./views/panel { Panel }
import ./views/top_bar { TopBar }

const config = site.Config { base: "./", wasm: ["site/src/picture/shading"] }

view Page() {
  // Only the action that asks the player may erase a colony's record.
  claim never uses game.start_over except [selection.ask_to_start_over]

  <main class="game" on.keydown={commands.press(event)}>
    <TopBar/>
    <Globe/>
    <Guide/>
    <Panel/>
    <Record/>
    if commands.shows_help { <Help/> }
    <dialog.ConfirmDialog/>
    <toasts.ToastList/>
    <tooltips.Tooltips/>
  </main>
}
