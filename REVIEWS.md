# Reviews

## 2027-01-08, of ebb0973

### What was tried

All of it was on the built page, in Chromium.

- **The proved rules.** 60 random games, with some 5,100 orders among undos, reloads and passing years, were played through the page's buttons and compared at each step with a separate model. Every save, quoted price, income and warmth agreed. They took in each kind of order, thin and worked-out sites, and the last years of the game.
- **Saves.** Two tabs, a frozen tab, the Back button, full storage and six kinds of broken save. Nothing was lost without a notice.
- **Controls.** Double clicks, keys behind a dialog, odd text in "How many", the tables' search and sorting, the clock's stops for the cold, and screens from 320 to 1,920 pixels wide, by mouse and by touch.
- **Size.** With 4,752 people, 552 convoys and every building and cable, no order, tab or "+1 year" took over 0.3 seconds.

### Bugs, worst first

1. **The warmth that's quoted for a convoy's arrival can be 100% when it will be 0%.**
   - Input: in a new game, build two habitats at Gertrude, and press "+1 year" 17 times. Build a habitat each at Valeria and Katherine, and lay cable from Gertrude to Valeria. Send 1 person to Katherine, and divert them to Valeria. Play on, with no more orders.
   - Right: 0%, or at least no promise of full warmth. The ticket and README.md say that the form shows "how warm the homes would be on arrival", and the game has no dice.
   - Seen: the form says "Homes there would get 100% of their power." The convoy arrives in year 18, at 0%, and its colonist later freezes. Until then, the advice says that Valeria goes cold "by year 19".
   - Moves do the same. With those two habitats, in year 16, build one at Katherine, lay cable to it and send 5 people. That's quoted at 100%, and they arrive at 70%. A quote can also be too low: 40 people were quoted 82% and arrived at 100%, a year ahead of a convoy of 50 for the same site.
2. **Moving one person always sends the youngest, even a baby.**
   - Input: in a new game, press "+1 year". Build a habitat, a mine and a field at Ursula, and send 1 person there.
   - Right: usually an adult, as 100 of the 104 are. README.md says that "a party is drawn evenly from young and old".
   - Seen: Chidi Costa, aged 0, goes alone, and Ursula's mine says "No adults live here to work". In year 10 of a game with no orders, ten moves of 1 make a convoy of ten children aged 4 to 6, while one move of 10 takes eight adults and two children.
3. **With a touch screen, the page doesn't fit a phone of 375 pixels or less.**
   - Input: open the page at 375, 360 or 320 pixels wide, with a touch screen. In a test, that's `tab.add_touch_screen()` before `tab.visit("/")`.
   - Right: nothing to scroll sideways, as with a mouse. The ticket says that it all fits a phone.
   - Seen: the page is 383 pixels wide, and the top bar's buttons run off the screen. Half of Help is out of view at 360. All of it is at 320, with part of New colony.
4. **The flat map cuts off Octavia's sign.**
   - Input: a save in which Octavia has 100 tonnes, at 1280 by 800.
   - Right: a "!", as at any other thin site. README.md says that thin and worked-out sites have a sign on the map.
   - Seen: a blank white sliver at the map's left edge. With no ice, just the tips of the "×" show.
5. **Ending with exactly 100 colonists is called "fewer".**
   - Input: a save in year 167 that reaches year 168 with 100 people.
   - Right: a loss, in words that are true, since 100 landed.
   - Seen: "The lights are on, but fewer."

### For the owner to decide

- **A convoy can't turn back.** The ticket says "any site" with the beds, but the site that it left is refused. In the ticket's own story, that's the only site with both beds and power unless the player has prepared another. This is also README.md's open question.
- **A reload ends Undo,** though README.md says that orders can be undone until time moves on. A field that's salvaged by mistake is then gone for half its value.
- **On a touch screen, salvage shows no price first.** The price is only in a tooltip, and a tap sells at once.
- **Diverting keeps people alive without limit,** since nobody dies on the road. With edited credits, 120 people were kept traveling for over 150 years. That cost ¢3.3 million, so it's no cheap way to win.
- **A save's past years are taken on trust,** as README.md says. One that was edited to have 9,999 people in year 1 opens. Only someone who edits their own save would meet that.
