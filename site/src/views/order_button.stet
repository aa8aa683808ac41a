import widgets/toasts
import ../rules/orders { Order }
import ../state/game

// A button that gives an order. If the order would be refused, it's dimmed, and says why when it's
// pressed or pointed at.
pub view OrderButton(order: Order, children: view(), tip: Text? = none, ...button) {
  live reason = game.colony.refusal(order)?.reason()

  <button
    type="button"
    class.refused={@reason is not none}
    data-tip={if @reason is none { tip } else { @reason }}
    on.click={game.give(order) catch refusal {
      toasts.show(refusal.reason(), kind: :warning, duration: 3s)
    }}
    ...
  >
    children()
  </button>
}
