# Forty Years of Daylight

A colony game on Titania, a moon of Uranus, where each pole gets some forty years of sun and then forty of night. A hundred settlers land near the north pole. Bring them through two 84-year orbits, and end with more people than landed.

It's a web page that draws on a 2D canvas, written in Stet. Stet's pages are experimental, and this one has been tried only in Chromium.

    stet run --watch    # serves it at http://127.0.0.1:8080, with Node 22.15 or later
    stet prove          # proves the claims
    stet test           # runs the tests, of which the page's need Chromium
    stet release        # writes the site to site/dist

## How to play

- Drag the globe, and pick a site on it or on the flat map. Buy solar fields, ice mines and habitats there, lay cable to another site, or move people.
- Mines earn credits, if adults live there to work them. Children are born where homes are warm and beds are free.
- The chart shows the light on each latitude through both orbits. Your bands of prosperity are drawn over it, thicker where more people live. Under it is a forecast. Point at a year to see its light on the globe.
- The clock stops by itself when the cold is ten years off, and again when it turns deadly. Orders can be undone until time moves on.
- The colony is saved in the browser at each order, pause and new year. Press `?` for the help and the keys.

## The rules, and how they're checked

| Rule | Proved | Only tested |
|-|-|-|
| Panels need the sun | A site makes no power while the sun's height there is zero or less. A field makes some once the sun is a degree up. | Where the sun is, and its height at a site. |
| Homes come before industry | Whenever power is shared out, no mine gets any while a home that's joined to it by cables is short. Nothing is short while a joined field has power to spare, and no more is delivered than was made. | That sites with no cables between them aren't joined. What homes and mines ask for, and adding a day's shares up into warmth and income. |
| Colonists are counted individually | Everyone who ever lived is on the roll once, or is counted among the dead. A census counts each of the living once. Everyone has a bed, and one waits for each traveler. | Who is born and when. |
| Whoever moves leaves one settlement and arrives at exactly one other | A move takes just the number asked for from its site, bound for the different site that was named. Each quarter, every traveler is still on the way or has settled there, on time. Passing time changes nobody else's home. | Fares and journey times, and that a move is refused if it couldn't arrive before the game ends. |
| Equipment ages, and cables lose power | Condition never rises with age, and a longer way never delivers a greater share. | The rates, refits, salvage, and finding the best way. |
| Orders are fair | An order costs what it's quoted at, a refused one changes nothing, and none changes the population. | The prices, and most reasons for refusing. |
| The cold | Nobody freezes in a quarter when every home gets at least 70% of its power. | How quickly people die below that. |
| The goal | The game is won just when two orbits have passed with more people than landed. | That it can be won: a scripted player ends with over 1,000. |

The forecast, the advice, the record, saving, and all that the page shows are only tested.

## Where the brief was silent

- Nothing stores power. It's shared out at twelve times of day, nearest first, and a home's *warmth* is the part of its need that it gets over the day. The globe turns far more slowly than the moon would, so that it can be watched.
- Cable loses 3% of what's sent every 100 km, and more when worn, but always delivers a tenth. Condition stops falling at 30%.
- A site has room for 10 fields, 8 mines and 5 habitats. Ice is richest at the poles. Salvage returns half of a building's remaining value.
- A fare is about three to five years of the best miner's earnings. Convoys carry their own heat, and nobody dies on the road. A party is drawn evenly from young and old.
- There are no dice, so the same orders always give the same history.

## The code

In site/src, rules/ has the game and its claims, with no vars or views. state/ has the vars, picture/ draws on the canvases, and views/ has the markup and styles.

It uses Stet's look, icons, dialog, toasts, tabs, tooltips, shortcuts, data_table, gestures and undo. It leaves out extra/zoomable, which pans a flat picture with edges. A globe has none, so extra/gestures turns it.
