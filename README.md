# Forty Years of Daylight

A colony game on Titania, a moon of Uranus, where each pole gets some forty years of sun and then forty of night. A hundred settlers land near the north pole. Bring them through two 84-year orbits, following the light and the ice, and end with more people than landed.

It's a web page that draws on a 2D canvas, written in Stet. Stet's pages are experimental, and this one has been tried only in Chromium.

    stet run --watch    # serves it at http://127.0.0.1:8080, with Node 22.15 or later
    stet prove          # proves the claims
    stet test           # runs the tests, of which the page's need Chromium
    stet release        # writes the site to site/dist

## How to play

- Drag the globe, and pick a site by its dot there or on the flat map. Buy solar fields, ice mines and habitats there, lay cable to another site or take it up, move people, or divert them on the road.
- Mines earn credits, if adults live there to work them, until the ice runs out. Children are born where homes are warm and beds are free.
- The chart shows the light on each latitude through both orbits. Your bands of prosperity are drawn over it, thicker where more people live. Under it is a forecast. With a mouse, point at a year to see its light on the globe.
- The clock stops by itself when the cold is ten years off at any settlement, and again when it turns deadly there, whatever brought it. The last 50 orders can be undone until time moves on, or the page is reloaded.
- The colony is saved in the browser at each order, pause and new year. Press `?` for the help and the keys.
- At the usual font size, the page fits any screen from 320 pixels wide, with nothing to scroll sideways. On a narrow one the advice scrolls in a box of one height, most urgent first, so a change in it never moves the panel's buttons.

## The clock and the cold

- Before any quarter passes, the running clock stops for a warning of cold, or deadly cold, that it hasn't yet stopped for. So it stops as soon as it's started if an order, "+1 year" or a pause brought one, and Undo still works.
- One stop covers all that stand then, and names the most urgent of those that are new. The next start runs on.
- Cold that has been mended or undone stops nothing. If it comes back, even by Undo, it's new again. Deadly cold that eases to a warning isn't new.
- Stops aren't saved. After a reload, or a change in another tab, the clock stops once more for any cold that stands.
- "+1 year" always passes the whole year, and doesn't count as a stop.

## The ice

Each site starts with 1,600 tonnes for each percent of its richness, from 88,000 at the equator to 160,000 at a pole. A tonne sells for ¢1, so each credit that mines earn takes one tonne from their own site, and nothing else changes its ice. A quarter's earnings go by the ice that's left as it begins, and are never more than that.

| Ice left | The site is | Its mines |
|-|-|-|
| Over a quarter | plentiful | Earn in full. |
| A quarter or less | *thin* | Earn half, rounded down, with the same miners and power. |
| None | *worked out* | Employ nobody and draw no power. They still age, and can be refitted or salvaged, but a new one is refused. People can still live and move there. |

- **Seeing it coming.** A site's panel gives its tonnes, and the years until its next stage at today's income. The Colony table has the tonnes too, and the flat map has a bar for each site, all to one scale. Thin and worked-out sites have a sign on the map and a tag on the globe, though see the known limits. The edge of the globe's picture never cuts off a tag. The forecast uses up the ice a quarter at a time, with the power of each new year's day. Pointing at another year shows today's ice on the globe.
- **Warnings.** After any warnings of cold, the advice names each site with adults that's thin, worked out or within ten years of thin. When a site turns thin, and when it's worked out, the chronicle says so and the running clock stops. As with the cold, "+1 year" always passes the whole year. Nothing suggests a mine at a thin or worked-out site, or a sixth habitat.
- **Leaving.** A cable can be taken up from either end, for half of its price times its condition, rounded down. Like salvage, that can be undone, and is allowed even if homes go cold. The cable can be laid again.
- **Saves.** One from before the ice could run out opens with every deposit full. One with less than none at a site, or more than its deposit, is refused.

## Moving people

- **Who goes.** A party has adults in the same proportion as the site's residents, to the nearest person, with a half rounded up. It has at least one adult if any lives there, and the rest are children. Each kind is picked at even steps along the roll. Convoys in earlier saves keep their people.
- **The warmth that's quoted,** for a move or a diversion, is what the site's panel will show when the party has just arrived, if you give no more orders. It counts each birth, death and other arrival until then. The forecast doesn't, so the two can differ.

## Diverting a convoy

Those who leave one site for another in the same quarter are a convoy. The Colony tab lists each, soonest first. Press its "Divert…", and pick the new site on the globe, the map or the table. Before you confirm, you see the price, the months left, and how warm the homes would be on arrival.

- **The price.** The whole convoy turns. Each traveler pays the fare from the old destination to the new one, with no refund. Nobody else changes, nor anything built, nor any ice.
- **The time.** It arrives when a move between those two sites would if ordered now, or when it was already due, whichever is later.
- **The beds.** Those at the old destination are freed at once, and the new ones are kept for it.
- **Refusals.** It can't be sent where it's already bound, or back to the site that it left. It needs a free bed for each traveler, the credits, and time to arrive by the end of the game.
- **Afterward.** The People tab, the forecast and the advice follow the new destination. Each diversion is saved, goes in the chronicle and can be undone, and the convoy can be diverted again. So can one in an earlier save. It stays a convoy of its own, even beside another on the same course. If it arrives while you're still choosing, or its order is undone, the form closes.

## The rules, and how they're checked

Two sites are *joined* if a chain of cables runs between them. A *day* is the twelve times at which power is shared out.

| Rule | Proved | Only tested |
|-|-|-|
| Panels need the sun | A site makes no power while the sun's height there is zero or less. A field makes some once the sun is a degree up. If every field that's joined to a settlement is dark all day, it gets no warmth and no income. | Where the sun is at each time of day, its height at a site, and just how much a lit field makes. |
| Homes come before industry | Whenever power is shared out, no mine gets any while a home that's joined to it is short. Over a day, no working mine gets a greater share of its need than a joined home does. Nothing is short while a joined field has power to spare. A site's warmth and income follow from the power that it gets, and from its own people, buildings and ice. | Which of several other sites a field serves first. |
| Power keeps to the cables | Power passes only between joined sites. A site with no cable lives on its own fields alone. With cables, its homes are never colder than its own fields would keep them. | Which cables the sparks are drawn on. |
| Cables lose power | A site gets just what's left of all that's sent to it, after the losses of the best chain of cables. At least 9% is lost on the way to any other site, and a longer way never delivers a greater share. | The distances, the rate of loss, and how much wear adds to it. |
| Equipment ages | Condition never rises with age, and passing time changes nothing that's built but its age. | That condition falls at all, and how quickly. |
| The ice runs out | A new game's deposits are full, and no site ever has less than none or more than its deposit. Each quarter a site earns as the table under "The ice" says, and loses just a tonne for each credit. No ice goes from a site with no adults or no mines, no order changes any, and it never rises. A worked-out site's mines ask for no power, and a new one is refused. | Each site's richness, the years until its next stage, and that earlier saves open with full deposits. |
| Colonists are counted individually | Everyone who ever lived is listed once among the living, or is counted among the dead. A census counts each of the living once. Everyone has a bed, and one waits for each traveler. Anyone new is a newborn, in a home that had at least 90% of its power, where an adult who was due a child still lives. | That children are born, how many, and when each adult is due. |
| Whoever moves leaves one settlement and arrives at exactly one other | A move takes just the number asked for from its site, bound for the different site that was named. It takes its share of adults, and at least one if any lives there. Each quarter, every traveler is still on the way or has settled there, on time, and nobody is on the road when the game ends. Passing time changes nobody else's home. | Journey times, which adults and children are picked, and that a party arrives to the warmth that was quoted. |
| A convoy can be diverted | A diversion costs just its price, and changes nobody outside that convoy, nothing built and no ice. All of the convoy is then bound for the site that was named, which is never the one that it left, and arrives when it was already due or when a move from its old destination would, whichever is later. It neither splits nor joins another. Each traveler's bed is freed at the old destination, and one is kept at the new. | The warmth that's quoted, the list of convoys, where one is drawn, and that those in earlier saves can be diverted. |
| The cold | Anyone under 76 whose own home gets at least 70% of its power lives through the quarter, however cold other homes are. No more are counted as frozen than had a home under 70%, or as dying old than were 76 or over. | That people do die below 70%, how quickly, and each person's lifespan. |
| Orders are fair | An order costs just its price, and delivers what was ordered at the site that was named. All else that's built stays as it was, and so does the population. Salvage takes the most worn building, a refit renews all that's worn in its area, and taking up a cable removes just that one. A refused order changes nothing. One is refused only if the game is over, there's nothing for it to do, it would send a convoy back where it came from, or the money, room, ice, people, beds or time are lacking. | That salvage pays at most half of a building's price, that a refit bills just the wear, and that a cable returns half of its price times its condition. Those sums are proved, but not that the order uses them. Also each site's limits. |
| The record | There's one record for each year that has ended, and no order or quarter changes an earlier one. Its bands count each colonist who's settled at that new year once, at their own latitude. A band is recorded as freezing just when someone's home there gets under 70% of its power that day, and as better than chilly just when everyone's gets at least 90%. | Whether a warm band is poor, steady or thriving. |
| The goal | The game is won just when two orbits have passed with more than the 100 who landed. It's lost before then only if nobody is left. | That time and orders go on until it's won or lost, and stop then. That it can be won: a scripted player who follows the ice ends with over 1,000, and nobody frozen. |

**Where the proofs stop.** An order's price is whatever `Colony.price` says. That each price and fare is the right one, and that the page shows it, is only tested.

The proofs cover giving an order and passing a quarter (`History.carry_out` and `History.pass_quarter`). That the page calls those as it should is only tested. So are the clock's stops, undo, saving, the forecast, the advice, the chronicle, the power budget and all that's drawn. The clock's stops are compared with a model in generated games. The compiler checks that every button that starts a new colony goes through one action, and a test checks that this action asks the player first.

**Checked at run time.** A claim covers the calls that return. Ranges and indexes that the compiler couldn't prove are guarded as the game runs, and generated games test that none fails. A save is checked as it's read, and is refused if it has people unaccounted for, too few beds, an overdue convoy, an impossible amount of ice or the wrong number of years. The page then says so and starts a new colony, and the old text is kept in the browser under `forty-years-of-daylight.unread`. What a save says of past years is taken on trust.

## Settled by the owner

1. Nobody dies on the road, since the brief says that every mover arrives.
2. Any adult can have a child, even alone or at 97.
3. The nearest homes are served first, so joined homes don't share a shortage.
4. A band's level goes by its coldest homes on new year's day.
5. A yearly income is a rate, four times the coming quarter's, however little ice is left.
6. A convoy may not turn back to the site that it left.
7. A convoy may be diverted any number of times, since each turn is paid for.
8. A reload ends Undo.
9. A save's past years are taken on trust.

## Known limits

The owner has chosen to leave these. REVIEWS.md has the details.

- A convoy that's diverted between quarters jumps across the globe, and leaves the line that the form drew.
- A diverted convoy and its track can be drawn off the moon, in space.
- The flat map cuts off Octavia's sign when it's thin or worked out.
- On a phone, a neighbor's fields can cover part of a site's tag on the globe.
- A site's name on the globe often can't be picked.
- Ending with exactly 100 colonists is a loss, but is called "fewer".
- The advice can say both to leave a worked-out site and to build or refit there, and that refit bills for its idle mines.
- On a touch screen, salvage shows no price before it sells.
- On a phone, a tap on the record leaves no year's reading, and the globe is too far away to watch.
- Holding Y down skips a year at each repeat of the key, which can't be undone.
- Large fonts can squeeze out the globe. The flat map still shows every site.

## Where the brief was silent

- Nothing stores power. It's shared out at twelve times of day, nearest first, and a home's *warmth* is the part of its need that it gets over the day. The globe turns far more slowly than the moon would, so that it can be watched.
- Cable loses 3% of what's sent every 100 km, and more when worn, but always delivers a tenth. Condition stops falling at 30%.
- A site has room for 10 fields, 8 mines and 5 habitats. Ice is richest at the poles. Salvage returns half of a building's remaining value.
- A fare is about three to five years of the best miner's earnings. Convoys carry their own heat, and nobody dies on the road.
- A band's prosperity goes by its coldest homes, and by the average income of its people. Travelers are in no band.
- There are no dice, so the same orders always give the same history.

## The code

In site/src, rules/ has the game and its claims, with no vars or views, and rules/proofs/ has the longer lemmas. state/ has the vars, picture/ draws on the canvases, and views/ has the markup and styles.

It uses Stet's look, icons, dialog, toasts, tabs, tooltips, shortcuts, data_table, gestures and undo. It leaves out extra/zoomable, which pans a flat picture with edges. A globe has none, so extra/gestures turns it. The convoys are in the look's list and not a data_table, since they have one fixed order and nothing to search.
