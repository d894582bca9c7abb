# Slide the Soufflé

The waiter has gone home, so dessert has to be slid to its table. Bank a soufflé across the counter, and time its bumps so that the second cancels the wobble from the first. There are seven tables, each with its own diner, obstacles and recipe. Play them for stars in Practice, or for tips in Dinner service.

It's a web page of HTML and SVG, written in Stet. Stet's pages are experimental, and this one has been tried only in Chromium.

    stet run --watch    # serves it at http://127.0.0.1:8080, with Node 22.15 or later
    stet test           # runs the tests, some of which need Chromium
    stet prove          # proves the claims
    stet release        # writes the site to site/dist

## How to play

Drag on the counter to aim, and let go to slide, or let go on the dish to cancel. You can also use the sliders, or the arrow keys and S. The beads along the route show what a bump would do at each spot, so change the push until the big green ones reach the rail. Afterward the trace shows what each bump did, and dragging along it replays the slide. If you're stuck, the chef will give you a direction.

In Practice, a table gives one star for serving the dish, a second for its full height, and a third if it also stops with a wobble of 20 or less. Your best stars are kept in the browser.

## The rules

- A dish bounces only off a rail or pot that its plate is touching, whichever it touches first, and leaves at the angle at which it came. If it then meets another, that's another bump.
- If it touches two at the same moment, which is within 0.005 mm of travel, they come in this order: the far, left, right and near edges, then the sides of other rails, and then round ends and pots, each as listed in site/src/rules/tables.stet.
- Each bump starts a sway and a bob, at the recipe's own rhythms, on top of any that are already going. What it does depends on how hard it is and when it comes, and not on which side it comes from. The *wobble* is the size of the sway plus the size of the bob, and it fades slowly. Those sizes are whole numbers, rounded down as they fade and to the nearest at a bump.
- Wobble is kept in whole numbers so that the figures on the page add up, and that mostly favors the player. Unrounded, 9% of all 229,320 shots would end at another height, by up to 4 cm, and 71 would get other stars.
- A soufflé starts 10 cm tall. When its wobble exceeds its strength (what it "bears"), it loses 1 cm for each 10 too many, or part of 10. Sinking soaks up that excess, and so does a soufflé that's already flat. Height never returns.
- The review blames the bump that added the most wobble, or the earliest of a tie. That needn't be a bump at which height was lost, so the trace marks both. It may even come after the last loss.
- A bump is marked in red, as "costs height", exactly when height is lost at it. It's marked "adds wobble" exactly when the wobble goes up and no height is lost, as on a soufflé that's already flat. One that leaves the wobble's figure the same is marked "no change", with a gray square, even if that figure is 20 or less. The same goes for the forecast and the beads.
- Where bumps' numbers overlap, on the counter or the chart, the blamed one is on top, and then those that cost height.
- Once the dish has stopped, it never covers the blamed bump's number, or that of a bump that cost height, wherever the replay puts it. Nor does it cover a red number while a push is aimed.
- Each loss on the counter names its bump, as in "2: −5 cm", and stands as near it as there's room. Once the dish has stopped, each of these labels is inside the picture, and no other label, no bump's number and no dish covers it.
- A dish is served only if it stops with its whole plate on the diner's mat. The diner gets whatever height is left, even none.
- A press on the counter becomes a drag once it's been 12 CSS pixels or more from where it began, at any size of window, by finger or mouse. It then stays a drag, even if it comes back. Anything less is a tap, which never slides the dish.
- Two fingers on the counter never slide the dish or leave the aim changed. Whenever two are on the page at once, whichever came first, a press on the counter is called off, and the sliders go back to what they were before it, even if the other finger is on one. The counter then does nothing, even for a mouse, until every finger has lifted. It doesn't zoom.
- Closing a dialog never aims or slides the dish. When the first half of a double click or double tap closes one, the second half does nothing to the page beneath. That's any press in the next half second, within 12 pixels for a mouse or 50 for a finger. If a mouse is set to a slower double click, its second half can move the replay, but nothing else.
- In a window that's wider than it's tall, from 640 by 360 up and at the usual font size, the whole counter, both sliders, the main button and service's pushes left are in sight without scrolling. The counter, its numbers and its labels are no smaller than at 360 by 740. The counter keeps out of the window's right-hand quarter, where a swipe scrolls to everything else. A window under 640 pixels wide has the upright layout, however short it is.
- A swipe that scrolls the page doesn't aim, even if it begins on a slider.
- Once the dish has stopped, a press or a drag on the chart puts the replay at the moment that's drawn under the pointer, to within 2 pixels. Past either end of the slide, it holds at that end.
- A table's saved score that isn't a whole number from 0 to 3 counts as none, and the other tables keep theirs. If what's saved can't be read at all, there are no stars.

## Dinner service

The game above is Practice. In Dinner service you serve tables 1 to 7 in order, with one soufflé and three pushes each, for tips. You can switch at any time, and a reload returns to the one that you were in.

These must always hold:

- In service, a push is never taken back or played twice, and lost height never returns, whatever is pressed, and even after a reload.
- The rules above for height, blame, serving and marks hold over a whole journey, as they do over one slide.
- However a finished evening is left, its total still counts toward the best after a reload.
- Service never changes the stars, and Practice never changes the evening.
- An evening that's chosen has the same recipes and tips as if it had been reached by playing.
- Choosing an evening never changes the stars, or lowers the best total.

Its other rules:

- Evenings are numbered from 1. On evening N, each table gets the recipe that Practice gives the table N places further on, counting round from 7 to 1. There's no chef, and no advice.
- A dish that stops unserved stays where it lies, and is pushed again from there. A table ends when its dish is served, or when its third push stops. Then it can only be replayed, or left for the next.
- A table's pushes make one journey. The soufflé keeps its height and its wobble, its clock stands still between pushes, and a push adds no wobble. Bumps are numbered on, and blamed among them all. The trail, the chart, the list and the replay cover the whole journey, and show where each push began.
- The forecast has the coming push's first bumps, as many as in Practice. If there's been a bump already, the beads are colored from the dish up to the last bump forecast.
- A dish served by the first push earns €4 for each cm, and €20 more if it's at full height and still. The second push earns half of that, and the third a quarter. An unserved dish earns nothing.
- The tip and the totals show only once the dish has stopped. A table that has ended has no pushes left.
- A push counts from the moment that the dish sets off. Nothing calls it off, and aiming does nothing while it slides. After a reload or a visit to Practice, the dish is at its stop, with its review and any tip.
- A push that the browser can't save isn't played, and the page says so, since a reload would take it back. So service can't be played with storage full or blocked. Practice still can.
- A press on the counter that's held while the dish slides does nothing afterward. A double click on the main button, or Enter held down on it, counts once.
- The sliders keep their settings until the next table, but a reload puts them at the table's last push. Practice keeps its own table and sliders meanwhile, and a slide there that's left for service is called off.
- After table 7, the paper gives each diner's height, pushes and tip, the total and the best total, and begins the next evening that hasn't had a push.
- If the best total or the next evening can't be saved, the paper stays open and says why, and nothing changes. Once there's room, the same button works.
- Only a finished evening counts toward the best total. It counts once table 7's last push sets off, even if its paper is never read.
- The evening and the best total are kept in the browser. If the saved evening is impossible or can't be read, service begins again at evening 1, with no record of which evenings were played, and the stars and the best total are kept. A saved best that isn't a whole number from 0 to 420 counts as none.
- All of a browser's windows share the one evening, and each keeps its own choice of game. A push that was aimed before another window played is refused. The browser has no lock on its storage, so one of two pushes made within a few milliseconds can be lost, and so can the last minute's if the browser is killed.

Choosing an evening:

- "Choose an evening" is there at any point in service, even while the dish slides, and not in Practice. Its dialog opens with an empty field, takes a whole number from 1 to 9999, higher or lower than the present one, and names that evening's recipe for table 1.
- "Begin", or Enter in the field, starts that evening at table 1, with a fresh soufflé, three pushes, a total of €0, and the sliders at 45° and 70%. It's saved like any other, and its paper leads on, even past 9999.
- An evening that has had a push can't be begun again, since that would take its pushes back. One that was begun and left with no push can. The dialog says that evenings 7 apart have the same recipes and tips. Until an evening is first chosen, all those before the present one have been played.
- If what's typed isn't such a number, the evening has had a push, the browser can't save it or the best total, or another window has just changed the evening unheard, the dialog stays open and says why, and nothing changes.
- "Back to the counter", Escape and a click outside change nothing. Keys pressed in the dialog don't aim or slide. Opening it calls off a drag, but not a push.

## What's proved

The proofs are in site/src/rules. They cover every shot, and a journey of up to three pushes as well as a single one. They have two limits:

- They're about the rules, and not the page. That the page asks the rules about the right table and push, shows their answers and saves them is only tested. So "a push is never taken back" is proved for each push, choice and move to the next table, but only tested through reloads, other windows and full storage.
- They say what an answer is if there is one. That the rules never panic instead is only tested.

**The course.** It's worked out in *ticks* of 5 ms. Which surface a dish is on, how fast it moves, a rail's shape, and which way and how hard the dish bounces are only tested.

- A first push begins at the start. The dish stops as soon as the surfaces that it has crossed and the rails that it has hit have used up the push, which is within 27.5 seconds.
- A later push begins where and when the last one stopped, changes nothing before that, and goes just as a first push would from there.
- A dish that starts clear of the rails is clear of them at every tick. Between two ticks, it can clip a pot or a rail's end by about 0.1 mm, with no bump. About 1 later push in 15,000 does. That no first push does is only tested.
- Of the rails that a plate touches at once, flat sides come before round ends, and otherwise they come as listed. Finding which it touches at once is only tested.

**The soufflé.** The sums for how much a wobble fades, how a bump adds to it or cancels it, and how a sinking is shared between the sway and the bob are only tested.

- Each hit on a rail gives exactly one bump, at its time and place, with a kick that goes by how hard it was. Bumps come in order of time.
- The soufflé is still until its first bump. After that, its wobble is what the latest bump left, faded by the time since, and that's what the next bump meets.
- A bump never leaves more wobble than the soufflé bears, and fading never adds any.
- It sets out at its full height. Each bump costs exactly what the rule above says, or all the height that's left if that's less. Height goes at no other time, and never returns.
- Another push at a table leaves the earlier bumps as they were, and never brings height back.
- A bump that calms the soufflé never costs height, and is never blamed for a fall.

**The review**

- It blames the bump that added the most wobble, or the earliest of a tie, and gives the height that's left after them all.
- Its wobble, which decides the third star, is the sway plus the bob at the stop.
- A dish is served exactly when it stops within 75 mm of the mat's center, so that its plate fits.
- Stars follow from the review as described, and recording them never lowers any table's best.

**The service.** That the diners come in order, each with the right counter, recipe and pushes, and that their tips are worked out from those and added up, are only tested.

- Given a review and a number of pushes, the tip is exactly as described, with nothing lost in rounding. An unserved dish gets none. All else being equal, a soufflé that's lower or shakier, or that took more pushes, never earns more.
- The recipes go round as described.
- A push is allowed exactly when the dish is unserved and has had fewer than three, and it changes no earlier push.
- Service can go on to the next table exactly when the present one has ended. After the seventh, it goes to the start of the next evening that hasn't had a push.
- What's typed for an evening is accepted exactly when it's a whole number from 1 to 9999.
- The rules let a chosen evening begin exactly when it hasn't had a push. It begins at table 1 with no pushes, and a refusal changes nothing.
- Only a push makes an evening count as played. Pushing, choosing and going on never forget a played evening, or come back to one.
- An evening's recipes and total depend only on its number and its pushes, and not on how it was reached.
- Reading a saved evening gives what the saved text says, or nothing. That a real evening comes back whole, with its record of played evenings, and that an impossible one is refused, are only tested.

Nothing is proved about the best total, or about service leaving the stars alone.

**The guide and the marks**

- The forecast is the coming push's own first bumps, and the guide passes no bump without showing it. How many bumps it shows, and how far it goes beyond them, are only tested.
- The beads lie on that push's route, and are colored from the journey's first bump up to the last one shown.
- A bump is marked "costs height" exactly when height is lost at it. A colored bead is marked so exactly when the next bump would cost height if it came there, just as hard.
- Any other bump or colored bead is marked by what happens to the wobble: "adds wobble" if it goes up, "no change" if it stays the same, "stills it" if it goes down to 20 or less, and "calms it" if it goes down but stays above 20.
- Each bump gets its own number, once. Where numbers overlap, the blamed one is on top, and then those that cost height.
- Each loss has one label, which names its bump and its size, and there are no other labels.

## What's checked as it runs

The room kept for each label is inside the picture, and clear of that kept for other labels, the bumps' numbers, the pushes' marks and the stopped dish. That's checked as each label is placed, by a search that panics if there's no room, and it's proved that no label gets past the check. That there always is room, that the nearest is taken, and that the drawings fit their room are only tested.

## What's only tested

- Where a dish goes. A plain model follows it tick by tick, to see that it moves at its speed, bounces only off what it's touching and at the angle at which it came, and hits as hard as it was moving toward the rail. Another works out the exact route for its direction, and the dish has to keep within 0.001 mm of that. Both try drawn shots, later pushes, and the hardest push in every direction. A later push that clips a curve is held to the first model, and to a depth of 0.106 mm.
- How the swings add up. At every tick to the stop, through any sinking and any later push, the sway, the bob and the height have to equal those from a plain sum of waves that rounds as the rules do. Against waves that are never rounded, a bump's wobble may be out by 4 for each earlier bump, and never by more than 8.6. That's for each bump of a first push, so the final height can differ by more than a step.
- That each table can give three stars in the chef's direction, and that none can be reached in a straight line.
- That no shot makes the rules panic.
- The page itself: its figures and drawings, taps and drags, where a press puts the replay, keys, dialogs and interrupted slides. Also that it records stars for the table that was played, and reads each table's back whatever is saved for the others.
- That the counter and its controls are in sight in a wide window, which is measured at 68 sizes. That two fingers, a swipe that scrolls or a double click that closes a dialog never aim or slide, and that the dish hides no damage. Touch is emulated, with no real phone, and a double click slower than half a second has no test.
- That the page saves each push as it sets off, and never takes one back or plays one twice, through reloads, other windows and full storage. Also that it keeps the best total, however little room there is as an evening is left, that service leaves the stars alone, and that Practice leaves the evening alone.
- The dialog for choosing an evening: the recipe that it names, its reasons for refusing, and that choosing is saved, resets the sliders, leaves the stars alone and never lowers the best total.

The sounds are neither proved nor tested, apart from the button's setting being saved.

## The code

It's all in site/src. rules/ has no vars or views, and works out a whole slide from its shots. game.stet holds the state, and plays that slide back. dinner.stet keeps the evening, which is saved as nothing but its number, its pushes and which other evenings have been played. pictures/ has the drawings, and the other files are the parts of the page and its input.

The page uses Stet's look, icons, tabs, dialog and shortcuts. It leaves out extra/data_table, since the bumps are a row of short labels under the chart, always in order of time, and the paper's diners are portraits. The choice of game is two of the look's buttons, and service's row of tables is a plain list, since tabs would take the arrow keys and let a table be chosen. It leaves out tooltips too, since a player on a phone couldn't see them.
