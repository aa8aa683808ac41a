import test_tabs { BrowserTab, css }
import ../playing { click_each, on_map, open_game, saved_game, selected_site, text_of }
import ../rules/games { convoy_game, diversion, left_alone, pass_time }
import ../rules/history { History }

with test_tabs

fn listed(tab: BrowserTab) -> Text { text_of(tab, "#convoys li :is(span, small)") }

fn plan_diversion(history: History, to: Str) -> BrowserTab {
  tab = open_game(from: history)
  click_each(tab, ["Colony", "Divert…", on_map(to)])
  tab
}

test "with nobody on the road, there's nothing to divert" {
  tab = open_game()
  tab.click("Colony")
  expect tab.is_visible("Nobody is on the road.") and tab.count(css("#convoys button")) == 0
}

test "single moves take every adult before any child, and make one convoy" {
  var history = left_alone(10)
  for _ in 0..3 { history.carry_out(:build(:habitat, :ursula)) }
  for _ in 0..100 { history.carry_out(:move(:gertrude, :ursula, 1)) }
  tab = open_game(from: history)
  expect text_of(tab, "#residents h3") == "0 adults (0 without work), 20 children"
  click_each(tab, ["Move people…", "Ursula"])
  tab.type("How many", "1")
  tab.click("Send for ¢90")
  expect text_of(tab, "#residents h3") == "0 adults (0 without work), 19 children"
  tab.click("Colony")
  expect text_of(tab, "#credits, #convoys li span")
    == "¢7,111 | 101 people from Gertrude, bound for Ursula"
}

test "a convoy is listed, diverted at its quoted price, and put back by undo" {
  tab = plan_diversion(convoy_game(), "Valeria")
  to_katherine = "20 people from Gertrude, bound for Katherine | 15 months left"
  expect listed(tab) == to_katherine
  expect text_of(tab, "#plan h3") == "Divert from Katherine to Valeria"
  expect text_of(tab, "#plan p")
    == "It costs 20 fares of ¢98, and they'd arrive in 15 months. | Homes there would get 0% of their power."
  tab.click("Divert for ¢1,960")
  expect text_of(tab, "#credits") == "¢10,173" and tab.count(css("#plan")) == 0
  expect listed(tab) == "20 people from Gertrude, bound for Valeria | 15 months left"
  tab.click("Undo")
  expect text_of(tab, "#credits") == "¢12,133" and listed(tab) == to_katherine
  expect saved_game(tab) == convoy_game()
}

test "the advice, the People tab and the save follow the new destination" {
  history = convoy_game(quarters: 4)
  tab = plan_diversion(history, "Imogen")
  expect listed(tab) == "20 people from Gertrude, bound for Katherine | 3 months left"
  expect text_of(tab, "#plan p")
    == "It costs 20 fares of ¢156, and they'd arrive in 18 months. | Homes there would get 100% of their power."
  expect tab.has_text(css(".notes"), "Katherine")
  tab.click("Divert for ¢3,120")
  expect text_of(tab, "#credits") == "¢10,741" and not tab.has_text(css(".notes"), "Katherine")
  tab.reload()
  tab.click("People")
  tab.type("Find a colonist", "To Imogen")
  expect tab.count(css("td", text: "To Imogen")) == 20

  party = history.colony.roll.people.filter(it => it.bed() == :katherine).map(it => it.id)
  var saved = saved_game(tab)
  pass_time(edit saved, quarters: 5)
  expect saved.colony.roll.residents(:imogen) == 0
  saved.pass_quarter()
  expect saved.colony.roll.people.filter(it => it.lives_at(:imogen)).map(it => it.id) == party
}

test "a convoy is diverted again, but not to where it's bound or where it's from" {
  tab = plan_diversion(convoy_game(quarters: 4), "Imogen")
  click_each(tab, [
    "Divert for ¢3,120", "Divert…", on_map("Katherine"), "Divert for ¢3,120", "Divert…",
  ])

  expect listed(tab) == "20 people from Gertrude, bound for Katherine | 18 months left"
  for (site, reason) in [
    ("Katherine", "The convoy is already bound there."),
    ("Gertrude", "A convoy can't go back to the site that it left."),
  ] {
    tab.click(on_map(site))
    expect text_of(tab, "#plan p[role=status]") == reason
    expect tab.is_disabled(css("#plan .primary")) and text_of(tab, "#credits") == "¢7,621"
  }
}

test "a diversion has no price to where it's bound, but has one to the site that it left" {
  var history = left_alone(10)
  history.carry_out(:build(:habitat, :katherine))
  history.carry_out(:move(:gertrude, :katherine, 20))
  tab = plan_diversion(history, "Katherine")
  expect text_of(tab, "#plan p, #plan .primary") == "The convoy is already bound there. | Divert"
  tab.click(on_map("Gertrude"))
  expect text_of(tab, "#plan p")
    == "It costs 20 fares of ¢152, and they'd arrive in 15 months. | A convoy can't go back to the site that it left."
  expect tab.is_disabled("Divert for ¢3,040")
}

test "convoys are listed soonest first, and each button diverts its own" {
  var history = convoy_game(quarters: 4)
  history.carry_out(:move(:gertrude, :imogen, 21))
  tab = open_game(from: history)
  click_each(tab, ["Colony", css("#convoys li:first-child button"), on_map("Imogen")])

  expect text_of(tab, "#plan p[role=status]")
    == "That site has 19 free beds. Build a habitat there."
  click_each(tab, [css("#convoys li:last-child button"), on_map("Valeria"), css("#plan .primary")])

  expect text_of(tab, "#convoys small") == "3 months left | 12 months left"
  click_each(tab, [css("#convoys li:first-child button"), on_map("Imogen"), css("#plan .primary")])

  expect listed(tab)
    == "21 people from Gertrude, bound for Valeria | 12 months left | 20 people from Gertrude, bound for Imogen | 18 months left"
}

test "of two convoys on just the same course, only the chosen one turns" {
  var history = convoy_game()
  history.carry_out(diversion(history.colony, :katherine, :valeria))
  history.carry_out(:move(:gertrude, :katherine, 5))
  history.carry_out(diversion(history.colony, :katherine, :valeria))
  tab = open_game(from: history)
  click_each(tab, [
    "Colony",
    css("#convoys li:last-child button"),
    on_map("Katherine"),
    "Divert for ¢490",
  ])

  expect listed(tab)
    == "20 people from Gertrude, bound for Valeria | 15 months left | 5 people from Gertrude, bound for Katherine | 15 months left"
}

test "a diversion's form goes when it's canceled, or its convoy arrives or is undone" {
  set_time_limit(120s)
  tab = plan_diversion(convoy_game(quarters: 4), "Valeria")
  click_each(tab, ["Divert for ¢1,960", "Divert…"])
  expect tab.count(css("#plan")) == 1
  tab.click(each("Cancel", "+1 year", "Undo"))
  expect tab.count(css("#plan")) == 0
  tab.click("Viola")
  expect selected_site(tab) == "Viola"
}

test "a site's name in the table picks it too, and doesn't drop the form" {
  tab = plan_diversion(convoy_game(), "Valeria")
  tab.click(css("tbody button", text: "Imogen"))
  expect text_of(tab, "#plan h3") == "Divert from Katherine to Imogen"
}

test "two tabs can't both pay for one diversion" {
  set_time_limit(120s)
  (first, second) = (plan_diversion(convoy_game(), "Valeria"), open_game())
  click_each(second, ["Colony", "Divert…", on_map("Imogen"), "Divert for ¢3,120"])

  expect first.count(css("#plan")) == 0 and text_of(first, "#credits") == "¢9,013"
  expect listed(first) == "20 people from Gertrude, bound for Imogen | 18 months left"
}
