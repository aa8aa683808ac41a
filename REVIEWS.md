# Reviews

## 2027-01-08, of ebb0973

### What was tried

All of it was on the built page, in Chromium.

- **The proved rules.** 60 random games, with some 5,100 orders among undos, reloads and passing years, were played through the page's buttons and compared at each step with a separate model. Every save, quoted price, income and warmth agreed. They took in each kind of order, thin and worked-out sites, and the last years of the game.
- **Saves.** Two tabs, a frozen tab, the Back button, full storage and six kinds of broken save. Nothing was lost without a notice.
- **Controls.** Double clicks, keys behind a dialog, odd text in "How many", the tables' search and sorting, the clock's stops for the cold, and screens from 320 to 1,920 pixels wide, by mouse and by touch.
- **Size.** With 4,752 people, 552 convoys and every building and cable, no order, tab or "+1 year" took over 0.3 seconds.

### Bugs, worst first

1. **The warmth that's quoted for a convoy's arrival can be 100% when it will be 0%.**
   - Input: in a new game, build two habitats at Gertrude, and press "+1 year" 17 times. Build a habitat each at Valeria and Katherine, and lay cable from Gertrude to Valeria. Send 1 person to Katherine, and divert them to Valeria. Play on, with no more orders.
   - Right: 0%, or at least no promise of full warmth. The ticket and README.md say that the form shows "how warm the homes would be on arrival", and the game has no dice.
   - Seen: the form says "Homes there would get 100% of their power." The convoy arrives in year 18, at 0%, and its colonist later freezes. Until then, the advice says that Valeria goes cold "by year 19".
   - Moves do the same. With those two habitats, in year 16, build one at Katherine, lay cable to it and send 5 people. That's quoted at 100%, and they arrive at 70%. A quote can also be too low: 40 people were quoted 82% and arrived at 100%, a year ahead of a convoy of 50 for the same site.
2. **Moving one person always sends the youngest, even a baby.**
   - Input: in a new game, press "+1 year". Build a habitat, a mine and a field at Ursula, and send 1 person there.
   - Right: usually an adult, as 100 of the 104 are. README.md says that "a party is drawn evenly from young and old".
   - Seen: Chidi Costa, aged 0, goes alone, and Ursula's mine says "No adults live here to work". In year 10 of a game with no orders, ten moves of 1 make a convoy of ten children aged 4 to 6, while one move of 10 takes eight adults and two children.
3. **With a touch screen, the page doesn't fit a phone of 375 pixels or less.**
   - Input: open the page at 375, 360 or 320 pixels wide, with a touch screen. In a test, that's `tab.add_touch_screen()` before `tab.visit("/")`.
   - Right: nothing to scroll sideways, as with a mouse. The ticket says that it all fits a phone.
   - Seen: the page is 383 pixels wide, and the top bar's buttons run off the screen. Half of Help is out of view at 360. All of it is at 320, with part of New colony.
4. **The flat map cuts off Octavia's sign.**
   - Input: a save in which Octavia has 100 tonnes, at 1280 by 800.
   - Right: a "!", as at any other thin site. README.md says that thin and worked-out sites have a sign on the map.
   - Seen: a blank white sliver at the map's left edge. With no ice, just the tips of the "×" show.
5. **Ending with exactly 100 colonists is called "fewer".**
   - Input: a save in year 167 that reaches year 168 with 100 people.
   - Right: a loss, in words that are true, since 100 landed.
   - Seen: "The lights are on, but fewer."

### For the owner to decide

- **A convoy can't turn back.** The ticket says "any site" with the beds, but the site that it left is refused. In the ticket's own story, that's the only site with both beds and power unless the player has prepared another. This is also README.md's open question.
- **A reload ends Undo,** though README.md says that orders can be undone until time moves on. A field that's salvaged by mistake is then gone for half its value.
- **On a touch screen, salvage shows no price first.** The price is only in a tooltip, and a tap sells at once.
- **Diverting keeps people alive without limit,** since nobody dies on the road. With edited credits, 120 people were kept traveling for over 150 years. That cost ¢3.3 million, so it's no cheap way to win.
- **A save's past years are taken on trust,** as README.md says. One that was edited to have 9,999 people in year 1 opens. Only someone who edits their own save would meet that.

## 2027-01-08, second review, of c50050b

The code is as the first review saw it, so its bugs and questions stand, and aren't repeated. This one found no fault in the rules and no lost data.

### What was tried

All of it was on the built page, in Chromium.

- **The globe.** Where a diverted convoy is drawn, between quarters too, taps on sites and their names, and tags in a crowded colony.
- **Long games.** The scripted player's colony in years 60, 110 and 160. From the first two, the clock was run to the end with no orders, and the forecast was read beside 42 years of play. The chronicle's frozen added up to the tally's, and the clock stopped at each of its new entries on the ice.
- **A change under an open form.** The convoy arriving, another tab diverting it or starting over, the colony dying out, and the game ending. Each form closed or gave its refusal.
- **Other ways to play.** A diversion by keyboard alone, Ctrl+Z in a text field, 52 orders and then 50 undos, the People tab's pages as a year passes, blocked storage, repeated taps on a phone, and large fonts.

### Bugs, worst first

1. **On a phone, tapping one Build button again buys something else.**
   - Input: at 390 by 800 with a touch screen, press "+1 year" 20 times in a new game. Scroll until the advice is at the top of the screen. Tap the solar field's "+ ¢1,200" three times, a second apart, without moving the finger.
   - Right: three fields, for ¢3,600. That's what the advice asks for, and the ticket says that it all fits a phone. With the advice scrolled out of view, the button stays put.
   - Seen: one field and two ice mines, for ¢4,800. The first tap clears a piece of advice, and the buttons move up by just one row. From the same start, four taps on the mine's button bought two mines, a habitat and a ¢3,240 refit. Undo mends it only if the player notices before time moves on.
2. **A convoy jumps across the globe when it's diverted between quarters.**
   - Input: the ticket's convoy, in year 11. Press Play, and then "Divert…" late in that quarter, while it still has 3 months left. Pick Imogen, turn the globe to see Katherine, and confirm.
   - Right: it stays where it is, and takes the dashed line that the form drew. README.md says "On the globe it goes on from where it turned".
   - Seen: with the clock stopped, it jumps from Katherine's door almost to the equator, which is 160 pixels at 1280 by 800. Its new track starts at 28°S, and isn't the line that was shown. The price and the months are right.
3. **A diverted convoy can be drawn in space.**
   - Input: in year 10 of a game with no orders, build a habitat each at Katherine and Emilia, and send 20 people to Katherine. Pause after one quarter, with 12 months left, and divert them to Emilia. Play one more quarter, and reload to see the globe as it opens.
   - Right: a track over the ground that ends at Emilia, as other convoys have.
   - Seen: the track loops off the moon, and "20 moving" is among the stars above Marina. The form had drawn a different way, over the south pole.
4. **On a phone, a neighbor's fields cover a site's tag.**
   - Input: a save in which Gertrude has no ice. Salvage its mines, as the advice says, build three fields at Ursula, and look at the globe as it opens, at 375 by 760.
   - Right: "worked out". The ticket says "Keep a visible site's tag whole".
   - Seen: "orked out". The scripted player's colony shows the same in year 110, with no edited save.

### For the owner to decide

- **An order that's given while paused never stops the clock.** In year 5 of a new game, salvage two fields and press Fast. Warmth is 57%, but the clock runs to year 24 and 48 people freeze, with only the red advice and figures to say so. README.md says that it stops when the cold turns deadly, "whether time or an order brought it". That holds only for an order that's given while it's running.
- **The advice still says both to leave a site and to spend there.** With Gertrude worked out in year 25, it says "Salvage its mines, and move people", "Build a habitat there" and "A refit makes it as good as new", all at once. That refit bills for the dead mines too. The ticket mended only the advice to build a mine.
- **Holding Y down skips a year at each repeat of the key.** Each year is saved, and can't be undone.
- **A site's name on the globe often can't be picked.** At 1280 by 800, a click on "Gertrude · 100" in a new game does nothing. On a phone, that's so for sites with fields near the middle of the globe.
- **On a phone, the record can't be used as README.md says.** A tap leaves no year's reading, and the globe whose light it changes is more than a screen away.
- **Large fonts squeeze out the globe.** With the browser's font size at 24, on a screen of 1024 by 768, the globe's picture is 49 pixels wide. The flat map still shows every site.
