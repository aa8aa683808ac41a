# Forty Years of Daylight

This is a colony game on Titania, a moon of Uranus, where each pole gets some forty years of sun and then forty of night. A hundred settlers land near the north pole. You buy solar fields, ice mines, habitats and cable, and move people to follow the light and the ice. You win if more people than landed are alive after two 84-year orbits.

It's a web page that draws on a 2D canvas, written in Stet. Stet's pages are experimental, and this one has been tried only in Chromium.

## Start it and play

You need Stet, and Node 22.15 or later. Run this in the project's folder, and open http://127.0.0.1:8080.

    stet run --watch

A new game is paused in year 0, with 100 colonists at Gertrude, ¢6,000, and an income of ¢1,920 a year. If you've played before, press New colony, which is the rocket. Then try these:

1. The advice says "40 adults at Gertrude have no work." Press **+ ¢1,800**, beside the ice mines. You have ¢4,200, and earn ¢2,508 a year.
2. Press **+ ¢1,200**, beside the solar fields, so that the mines get all their power. You have ¢3,000, and earn ¢2,560 a year.
3. Press **+1 year**. You have 104 colonists and ¢5,560.
4. Press **Fast**, which is the double arrow. The clock stops by itself in year 20, with ¢48,232 saved, and says "Homes at Gertrude go cold by year 30." You have ten years to find power somewhere else.

Drag the globe to turn it, and pick a site by its dot there or on the flat map. The site's panel lets you build, salvage and refit there, lay cable or take it up, and move people. The Colony tab lets you divert them on the road. Press `?` for the help and the keys.

## The rules

There are no dice, so the same orders always give the same history. Time passes in quarters of a year. The owner has settled the points that are marked †.

### Power and equipment

- A solar field makes power only while the sun is above its horizon, and nothing stores power.
- Two sites are *joined* if a chain of cables runs between them. Cable loses 3% of what's sent every 100 km, and more when it's worn, but always delivers a tenth.
- Power is shared out at twelve times of the *day*, to joined homes first and then to mines. The nearest are served first, so joined homes don't share a shortage.† A home's *warmth* is the part of its need that it gets over the day.
- A site has room for 10 fields, 8 mines and 5 habitats. The condition of equipment falls with age until it's refitted, and stops falling at 30%.
- Salvaging a building, or taking up a cable from either end, returns half of its price times its condition, rounded down. Both are allowed even if homes go cold, and the cable can be laid again.

### The ice

Mines earn credits if adults live at their site to work them. Each site starts with 1,600 tonnes of ice for each percent of its richness, from 88,000 at the equator to 160,000 at a pole. A tonne sells for ¢1, so each credit that mines earn takes one tonne from their own site, and nothing else changes its ice.

A quarter's earnings go by the ice that's left as it begins, and are never more than that. A yearly income is a rate, four times the coming quarter's, however little ice is left.†

- A site is *plentiful* while it has over a quarter of its ice, and its mines earn in full.
- It's *thin* with a quarter or less. Its mines earn half, rounded down, with the same miners and power.
- It's *worked out* with none. Its mines employ nobody and draw no power. They still age, and can be refitted or salvaged, but a new one is refused. People can still live and move there.

### Births and deaths

- Children are born where beds are free and homes have at least 90% warmth. Any adult can have one, even alone or at 97.†
- People die of old age from 76 on, and of the cold in homes with under 70% warmth.
- Convoys carry their own heat, and nobody dies on the road, since the brief says that every mover arrives.†

### Moving people

- A fare is about three to five years of the best miner's earnings. A bed is kept for each traveler at the far end.
- A party has adults in the same proportion as the site's residents, to the nearest person, with a half rounded up. It has at least one adult if any lives there, and the rest are children. Each kind is picked at even steps along the roll.
- The warmth that's quoted, for a move or a diversion, is what the site's panel will show when the party has just arrived, if you give no more orders. It counts each birth, death and other arrival until then. The forecast doesn't, so the two can differ.

### Diverting a convoy

Those who leave one site for another in the same quarter are a *convoy*. The Colony tab lists each, soonest first. Press its "Divert…", and pick the new site on the globe, the map or the table. Before you confirm, you see the price, the months left and the quoted warmth. The form closes if the convoy arrives while you're still choosing, or if its order is undone.

- The whole convoy turns, and each traveler pays the fare from the old destination to the new one, with no refund. Nobody else changes, nor anything built, nor any ice.
- It arrives when a move between those two sites would if ordered now, or when it was already due, whichever is later.
- Its beds at the old destination are freed at once, and the new ones are kept for it.
- It can't be sent where it's already bound, or back to the site that it left.† It needs a free bed for each traveler, the credits, and time to arrive by the end of the game.
- It can be diverted any number of times, since each turn is paid for.† It stays a convoy of its own, even beside another on the same course.
- Each diversion goes in the chronicle. The People tab, the forecast and the advice follow the new destination.

### The clock

- The running clock stops by itself when the cold is ten years off at any settlement, which is a *warning*, and again when it turns deadly there, whatever brought it.
- Before any quarter passes, it stops for any such cold that it hasn't yet stopped for. So it stops as soon as it's started if an order, "+1 year" or a pause brought one, and Undo still works.
- One stop covers all the cold that stands then, and names the most urgent that's new. The next start runs on.
- Cold that has been mended or undone stops nothing. If it comes back, even by Undo, it's new again. Deadly cold that eases to a warning isn't new.
- Stops aren't saved. After a reload, or a change in another tab, the clock stops once more for any cold that stands.
- The running clock also stops when a site turns thin, and when it's worked out. The chronicle tells of both.
- "+1 year" always passes the whole year, whatever the cold or the ice does, and doesn't count as a stop.

### Undo and saves

- The last 50 orders, of any kind, can be undone until time moves on or the page is reloaded.†
- The colony is saved in the browser at each order, pause and new year.
- A save is checked as it's read. It's refused if it has people unaccounted for, too few beds, an overdue convoy, the wrong number of years, or a site with less ice than none or more than its deposit. The page then says so and starts a new colony, and keeps the old text in the browser under `forty-years-of-daylight.unread`. What a save says of past years is taken on trust.†
- Earlier saves still open. One from before the ice could run out has every deposit full. Their convoys keep their people, and can be diverted.

### What the page shows

- The chart shows the light on each latitude through both orbits. Your bands of prosperity are drawn over it, thicker where more people live. A band's level goes by its coldest homes on new year's day,† and by the average income of its people. Travelers are in no band.
- The forecast is under the chart. It assumes today's people and no refits, and uses up the ice a quarter at a time, with the power of each new year's day.
- If you point at a year with a mouse, the globe shows that year's light, with today's ice. The globe turns far more slowly than the moon would, so that it can be watched.
- A site's panel gives its tonnes of ice, and the years until its next stage at today's income. The Colony table has the tonnes too, and the flat map has a bar for each site, all to one scale.
- Thin and worked-out sites have a sign on the map and a tag on the globe, though see the known limits. The edge of the globe's picture never cuts off a tag.
- The most urgent advice comes first. After any warnings of cold, it names each site with adults that's thin, worked out or within ten years of thin. Nothing suggests a mine at a thin or worked-out site, or a sixth habitat.
- At the usual font size, the page fits any screen from 320 pixels wide, with nothing to scroll sideways. On a narrow one the advice scrolls in a box of one height, so a change in it never moves the panel's buttons.

## What's proved, and what's only tested

The proofs cover giving an order and passing a quarter (`History.carry_out` and `History.pass_quarter`). They hold for every call that returns. Ranges and indexes that the compiler couldn't prove are guarded as the game runs, and generated games test that none fails.

| Rule | What's proved | What's only tested |
|-|-|-|
| Panels need the sun. | A site makes no power while the sun's height there is zero or less. A field makes some once the sun is a degree up. If every field that's joined to a settlement is dark all day, it gets no warmth and no income. | Tests check where the sun is at each time of day, its height at a site, and just how much a lit field makes. |
| Homes come before industry. | Whenever power is shared out, no mine gets any while a home that's joined to it is short. Over a day, no working mine gets a greater share of its need than a joined home does. Nothing is short while a joined field has power to spare. A site's warmth and income follow from the power that it gets, and from its own people, buildings and ice. | Tests check which of several other sites a field serves first. |
| Power keeps to the cables. | Power passes only between joined sites. A site with no cable lives on its own fields alone. With cables, its homes are never colder than its own fields would keep them. | Tests check which cables the sparks are drawn on. |
| Cables lose power. | A site gets just what's left of all that's sent to it, after the losses of the best chain of cables. At least 9% is lost on the way to any other site, and a longer way never delivers a greater share. | Tests check the distances, the rate of loss, and how much wear adds to it. |
| Equipment ages. | Condition never rises with age, and passing time changes nothing that's built but its age. | Tests check that condition falls at all, and how quickly. |
| The ice runs out. | A new game's deposits are full, and no site ever has less than none or more than its deposit. Each quarter a site earns as "The ice" says, and loses just a tonne for each credit. No ice goes from a site with no adults or no mines, no order changes any, and it never rises. A worked-out site's mines ask for no power, and a new one is refused. | Tests check each site's richness, the years until its next stage, and that earlier saves open with full deposits. |
| Colonists are counted individually. | Everyone who ever lived is listed once among the living, or is counted among the dead. A census counts each of the living once. Everyone has a bed, and one waits for each traveler. Anyone new is a newborn, in a home that had at least 90% of its power, where an adult who was due a child still lives. | Tests check that children are born, how many, and when each adult is due. |
| Whoever moves leaves one settlement and arrives at exactly one other. | A move takes just the number asked for from its site, bound for the different site that was named. It takes its share of adults, and at least one if any lives there. Each quarter, every traveler is still on the way or has settled there, on time, and nobody is on the road when the game ends. Passing time changes nobody else's home. | Tests check the journey times, which adults and children are picked, and that a party arrives to the warmth that was quoted. |
| A convoy can be diverted. | A diversion costs just its price, and changes nobody outside that convoy, nothing built and no ice. All of the convoy is then bound for the site that was named, which is never the one that it left, and arrives when it was already due or when a move from its old destination would, whichever is later. It neither splits nor joins another. Each traveler's bed is freed at the old destination, and one is kept at the new. | Tests check the warmth that's quoted, the list of convoys, where one is drawn, and that those in earlier saves can be diverted. |
| The cold kills. | Anyone under 76 whose own home gets at least 70% of its power lives through the quarter, however cold other homes are. No more are counted as frozen than had a home under 70%, or as dying old than were 76 or over. | Tests check that people do die below 70%, how quickly, and each person's lifespan. |
| Orders are fair. | An order costs just its price, and delivers what was ordered at the site that was named. All else that's built stays as it was, and so does the population. Salvage takes the most worn building, a refit renews all that's worn in its area, and taking up a cable removes just that one. A refused order changes nothing. One is refused only if the game is over, there's nothing for it to do, it would send a convoy back where it came from, or the money, room, ice, people, beds or time are lacking. | To the proofs, a price is whatever `Colony.price` says. Tests check each price and fare, that the page shows it, and each site's limits. The sums for salvage (at most half of the price), a refit (just the wear) and a cable's return are proved, but only tests check that the orders use them. |
| Each year is recorded. | There's one record for each year that has ended, and no order or quarter changes an earlier one. Its bands count each colonist who's settled at that new year once, at their own latitude. A band is recorded as freezing just when someone's home there gets under 70% of its power that day, and as better than chilly just when everyone's gets at least 90%. | Tests check whether a warm band is poor, steady or thriving. |
| The colony has to grow. | The game is won just when two orbits have passed with more than the 100 who landed. It's lost before then only if nobody is left. | Tests check that time and orders go on until it's won or lost, and stop then. They also show that it can be won, since a scripted player who follows the ice ends with over 1,000, and nobody frozen. |

That the page gives orders and passes quarters as it should is only tested. So are the clock's stops, undo, saving, the forecast, the advice, the chronicle, the power budget, all that's drawn, and the first clicks above. The stops are compared with a model in generated games. The compiler checks that every button that starts a new colony goes through one action, and a test checks that this action asks the player first.

## Known limits

The owner has chosen to leave these.

- A convoy that's diverted between quarters jumps across the globe, and leaves the line that the form drew.
- A diverted convoy and its track can be drawn off the moon, in space.
- The flat map cuts off Octavia's sign when it's thin or worked out.
- On a phone, a neighbor's fields can cover part of a site's tag on the globe.
- A site's name on the globe often can't be picked.
- Ending with exactly 100 colonists is a loss, but is called "fewer".
- The advice can say both to leave a worked-out site and to build or refit there, and that refit bills for its idle mines.
- On a touch screen, salvage shows no price before it sells.
- On a phone, a tap on the record leaves no year's reading, and the globe is too far away to watch.
- Holding Y down skips a year at each repeat of the key, which can't be undone.
- Large fonts can squeeze out the globe. The flat map still shows every site.

## Working on the code

    stet prove      # proves the claims
    stet test       # runs the tests, of which the page's need Chromium
    stet release    # writes the site to site/dist

The code is in site/src.

- rules/ has the game and its claims, with no vars or views. rules/roll/ has the parts of the roll of colonists, and rules/proofs/ has the lemmas that would crowd the code.
- state/ has the vars. There game.stet keeps the colony, its saving and its undo, and clock.stet moves it on and stops.
- picture/ draws on the canvases, and views/ has the markup and styles.
- Most tests are beside the module that they check. They start from the games in rules/games.tests, and drive the page with the helpers in playing.tests.

The page uses Stet's look, icons, dialog, toasts, tabs, tooltips, shortcuts, data_table, gestures and undo. It leaves out extra/zoomable, which pans a flat picture with edges. A globe has none, so extra/gestures turns it. The convoys are in the look's list and not a data_table, since they have one fixed order and nothing to search.
