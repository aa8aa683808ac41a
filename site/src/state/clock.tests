// Plays generated games on the page, beside a model of when the clock has to stop for the cold.
import random
import test_tabs { BrowserTab, wait }
import ../playing { last_toast, left_alone, open_game, saved_game }
import ../rules/advice { Advice, Urgency, advice_for }
import ../rules/forecast { Outlook, forecast }
import ../rules/history { History }
import ../rules/orders { Order }
import ../rules/sites { Site }

with test_tabs

table Town | site: Site {
  home     | :gertrude
  outpost  | :ursula
}

type Step = salvage(Town) | build(Town) | undo | skip_a_year | reload | run

// The outpost has one field, so these often bring on the cold and end it between two runs.
const likely_steps: List<Step> = [
  :salvage(:home), :salvage(:outpost), :salvage(:outpost), :build(:home), :build(:outpost), :undo,
  :undo, :skip_a_year, :reload, :run, :run, :run,
]

// `stopped_for` has each site's warning and danger, from when the clock stops until they end.
type Model {
  history: History,
  outlooks: List<Outlook> = [],
  earlier: List<History> = [],
  stopped_for: List<(Site, Urgency)> = [],
}

fn Model.alarms(self) -> List<Advice> {
  advice_for(@history.colony, @outlooks).filter(it => it.urgency != :hint)
}

// Deadly cold is a warning too, so it's no news when it eases to one.
fn Model.standing(self) -> List<(Site, Urgency)> {
  @alarms().flat_map(it => [(it.site, it.urgency), (it.site, Urgency.warning)])
}

fn Model.news(self) -> Advice? {
  @alarms().first_where(it => not @stopped_for.has((it.site, it.urgency)))
}

fn Model.look(edit self, renews_forecast: Bool = true) {
  if renews_forecast { @outlooks = forecast(@history.colony) }
  standing = @standing()
  @stopped_for.retain(it => standing.has(it))
}

fn Model.pass_quarter(edit self) {
  @history.pass_quarter()
  @earlier.clear()
  @look(renews_forecast: @history.colony.now % 4 == 0)
}

fn Model.give(edit self, tab: BrowserTab, town: Town, button: Str, order: Order) {
  if @history.colony.refusal(order) is not none { return }
  for target in [town.site.title, button] { tab.click(target) }
  @earlier.push(@history)
  @history.carry_out(order)
}

fn Model.run(edit self, tab: BrowserTab) {
  tab.click("Fast")
  wait(750ms)
  has_stopped = tab.attribute("Pause", "aria-pressed") == some("true")
  if not has_stopped { tab.click("Pause") }
  end = (saved_game(tab) else panic("nothing was saved")).colony.now
  while @history.colony.now < end {
    // No quarter passes, so nobody freezes, under cold that the clock hasn't stopped for.
    expect @news() is none
    @pass_quarter()
  }

  if not has_stopped or @history.colony.is_over() { return }

  // Nor does it stop for nothing, or twice for one thing.
  expect some(last_toast(tab)) == @news().map(it => "Paused. {it.headline}")
  @look()
  @stopped_for = @standing()
}

// Each step takes a real browser, so it's a few long games, and not the usual hundreds of inputs.
test "the clock stops once for each cold, whatever brought it, before a quarter passes" {
  set_time_limit(120s)
  year = each(8, 11, 14, 17, 20, 23, 26, 28)
  var dice = random.new(u64(year))
  var model = Model {
    history: left_alone(year, orders: [
      :build(:habitat, :ursula), :build(:solar_field, :ursula), :move(:gertrude, :ursula, 10),
    ]),
  }

  tab = open_game(from: model.history)
  for _ in 0..40 {
    if model.history.colony.is_over() { return }
    model.look()
    match likely_steps[dice.below(likely_steps.size)] {
      :salvage(it) => model.give(tab, it, "Salvage solar field", :salvage(:solar_field, it.site))
      :build(it) => model.give(tab, it, "Build solar field", :build(:solar_field, it.site))
      :undo => if model.earlier.pop() is some(history) {
        tab.click("Undo")
        model.history = history
      }
      :skip_a_year => {
        tab.click("+1 year")
        for _ in 0..4 { model.pass_quarter() }
      }
      :reload => {
        tab.reload()
        model = Model { history: model.history }
      }
      :run => model.run(tab)
    }

    expect saved_game(tab) == model.history
  }
}
