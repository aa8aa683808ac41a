import json
import test_tabs { css, wait }
import ../playing {
  click_each, is_paused, on_map, open_game, reload_from, save_key, saved_game, saved_text, text_of,
}
import ../rules/games { diversion, left_alone, pass_time, save_with_ice }
import ../rules/history { History }
import ../rules/ice { Ice }

with test_tabs

test "a reload keeps the colony, and stops the clock" {
  tab = open_game()
  tab.click("Build habitat")
  tab.reload()
  expect text_of(tab, "#credits") == "¢3,600"
  tab.click("Play")
  wait(3s)
  tab.reload()
  wait(3s)
  expect text_of(tab, "#year, #credits") == "1 of 168 | ¢5,520"
}

test "two tabs spend from one purse, and neither can undo the other's order" {
  set_time_limit(120s)
  (first, second) = (open_game(), open_game())
  first.click("Build habitat")
  second.click("Build ice mine")
  expect text_of(first, "#credits") == "¢1,800" and text_of(second, "#credits") == "¢1,800"
  expect first.is_disabled("Undo")
  first.click("Play")
  second.click("Fast")
  wait(1750ms)
  second.click("Pause")
  expect is_paused(first)
  expect text_of(first, "header dd") == text_of(second, "header dd")
  expect text_of(first, "#year") == "3 of 168"
}

test "a save with people unaccounted for isn't believed" {
  tab = open_game(from: left_alone(1))
  text = saved_text(tab)
  reload_from(tab, text.replace(`"ever_lived":104`, `"ever_lived":105`))
  expect text_of(tab, "#year, #population") == "0 of 168 | 100"
  expect tab.has_text(css("main"), "Your saved colony couldn't be read.")
}

test "a colony is abandoned only if the player agrees" {
  tab = open_game(from: left_alone(3))
  tab.click("New colony")
  tab.press("escape")
  expect text_of(tab, "#year") == "3 of 168"
  tab.click("New colony")
  tab.click("Abandon it")
  tab.reload()
  expect text_of(tab, "#year") == "0 of 168"
}

// The proofs stop at History, so this checks that the page adds nothing to what it does.
test "the page saves just the game that its orders, its undo and its clock should make" {
  var expected =
    left_alone(0, orders: [:build(:habitat, :katherine), :move(:gertrude, :katherine, 5)])
  expected.pass_quarter()
  tab = open_game(from: expected)
  click_each(tab, ["Ursula", "Build solar field", "Build ice mine", "Undo"])
  expected.carry_out(:build(:solar_field, :ursula))
  expect saved_game(tab) == expected

  // This year doesn't end at a new year, which is when the clock would save by itself.
  tab.click("+1 year")
  pass_time(edit expected, years: 1)
  expect saved_game(tab) == expected
}

test "whatever is wrong with a save, the player is told, and its text is kept" {
  set_time_limit(120s)
  good = json.encode(left_alone(1))
  damaged = each(
    "{good.first_bytes(500)}",
    good.replace("solar_field", "reactor"),
    good.replace(`"now":4`, `"now":8`),
    save_with_ice(left_alone(1), :gertrude, 160_001),
    save_with_ice(left_alone(1), :gertrude, -1),
    save_with_ice(left_alone(1), :adriana, 88_001),
    good.replace(",160000]", "]"),
  )
  tab = open_game(from: left_alone(1))
  expect tab.count(css("#unread")) == 0
  reload_from(tab, damaged)
  expect tab.count(css("#unread")) == 1
  tab.click("Build habitat")
  expect tab.count(css("#unread")) == 0
  expect tab.stored(:local, "{save_key}.unread") == damaged
}

// The page saved this before the ice could run out, in year 10 of a game with no orders.
const save_before_ice: Str = embed "save_before_ice.json"

test "an earlier save opens as it was, with every deposit full" {
  tab = open_game()
  reload_from(tab, save_before_ice)
  expect text_of(tab, "#year, #population, #credits") == "10 of 168 | 120 | ¢23,401"
  click_each(tab, ["Build habitat", "Undo"])
  saved_again = saved_text(tab)
  full_ice = `,"ice":` + json.encode(Ice())
  expect saved_again.contains(full_ice)
  expect saved_again.replace(full_ice, "") == save_before_ice.trim()
}

// The page saved this before convoys could be diverted, with one three months from Katherine.
const save_before_diverting: Str = embed "save_before_diverting.json"

test "an earlier save opens with its convoy, which can be diverted" {
  tab = open_game()
  reload_from(tab, save_before_diverting)
  click_each(tab, ["Colony", "Divert…", on_map("Imogen"), "Divert for ¢3,120"])

  // The convoy is still every sixth person, as that build picked them.
  var expected = json.decode<History>(save_before_diverting)
  travelers = expected.colony.roll.people.filter(person => person.place is :moving(_))
  expect travelers.map(person => Int(person.id)) == List.filled_by(20, i => 6 * i + 5)
  expected.carry_out(diversion(expected.colony, :katherine, :imogen))
  expect saved_game(tab) == expected
  tab.click("Undo")
  expect saved_text(tab) == save_before_diverting.trim()
}

test "only the last 50 orders can be undone" {
  set_time_limit(120s)
  tab = open_game(from: left_alone(20))
  tab.click("Viola")
  for _ in 0..26 {
    click_each(tab, ["Build solar field", "Salvage solar field"])
  }

  expect text_of(tab, "#credits") == "¢17,769"
  for _ in 0..50 { tab.click("Undo") }
  expect text_of(tab, "#credits") == "¢32,769" and tab.is_disabled("Undo")
}
