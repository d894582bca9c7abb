# Slide the Soufflé

This is a puzzle game about timing. The waiter has gone home, so you have to slide each soufflé across the counter to its diner. Every bump against a rail sets it wobbling, and too much wobble sinks it. A second bump can cancel the first, if it comes at the right moment. There are seven tables, which you play for stars in Practice, or for tips in Dinner service.

## Serve your first soufflé

The game is a web page of HTML and SVG, written in Stet. To run it, you need Stet and Node 22.15 or later.

    stet run --watch

1. Open http://127.0.0.1:8080. The first time, you're in Practice, at table 1.
2. Set Direction to 53° and Push strength to 76%. The forecast under the chart says "Bump 1: 0 → 82" and "Bump 2: 74 → 2", so the second bump will take nearly all the wobble away.
3. Press "Slide". The dish banks off two rails, and stops on Madame Odile's mat.

The header now shows "★ 3 of 21", and the ticket says:

> Served, 10 cm tall
>
> “Not a quiver! Tell the waiter he needn’t come back.”
>
> Bump 1 added the most wobble (+82), but no height was lost.

`stet test` runs the tests, which need Chromium. `stet prove` proves the claims, and `stet release` writes the site to site/dist.

## How to play

Drag on the counter to aim, and let go to slide, or let go on the dish to cancel. You can also use the sliders, or the arrow keys and S. The beads along the route show what a bump would do at each spot, so change the push until the big green ones reach the rail. Afterward, the trace shows what each bump did, and dragging along it replays the slide.

In **Practice**, you can try any table as often as you like, and the chef will give you a direction. A table gives one star for serving the dish, a second for its full height, and a third if it's also *still*, which means that it stops with a wobble of 20 or less.

In **Dinner service**, you serve tables 1 to 7 in order, with one soufflé and three pushes each, and with no chef or advice. That makes an *evening*, and the morning paper then adds up your tips.

## Rules that must always hold

These hold in both games, and over all of a table's pushes as they do over one.

- A soufflé starts 10 cm tall. When its wobble exceeds its strength (what it "bears"), it loses 1 cm for each 10 too many, or part of 10. Lost height never returns.
- The review blames the bump that added the most wobble, or the earliest of a tie. That bump needn't have cost height, and may even come after the last loss, so the trace marks both.
- A dish is served only if it stops with its whole plate on the diner's mat. The diner gets whatever height is left, even none.
- A bump is marked in red, as "costs height", exactly when height is lost at it. It's marked "adds wobble" exactly when the wobble goes up and no height is lost. One that leaves the wobble the same, however low, has a gray square for "no change". The forecast and the beads are marked in the same way.
- Service never changes the stars, and Practice never changes the evening.
- In service, a push is never taken back or played twice, and no lost height comes back, whatever is pressed, and even after a reload.
- A finished evening counts toward the best total from when its last push sets off, however it's left and even after a reload. No other evening counts, and choosing an evening never lowers the best.
- An evening that's chosen has the same recipes and tips as if it had been reached by playing.

## The other rules

### The dish and its wobble

A dish bounces only off a rail or pot that its plate is touching, whichever it touches first, and leaves at the angle at which it came. If it then meets another, that's another bump. If it touches two within 0.005 mm of travel, the far, left, right and near edges come first, then the sides of other rails, and then round ends and pots, each as listed in site/src/rules/tables.stet.

Each bump starts a sway and a bob, at the recipe's own rhythms, on top of any that are already going. What it does depends on how hard it is and when it comes, and not on its side. The *wobble* is the size of the sway plus the size of the bob, and it fades slowly. Those sizes are whole numbers, rounded down as they fade and to the nearest at a bump. Sinking soaks up the wobble that a soufflé can't bear, and so does a soufflé that's already flat.

### What's drawn

Nothing hides the damage. The blamed bump's number lies on top of the others, on the counter and the chart, and next come those that cost height. The dish covers none of these unless it's sliding, so they show in a replay and while a push is aimed. Each loss has a label, such as "2: −5 cm", as near its bump as there's room. Once the dish has stopped, every label is inside the picture, and clear of the other labels, the numbers and the dish.

In a window that's wider than it's tall, from 640 by 360 up and at the usual font size, the whole counter, both sliders, the main button and service's pushes left are in sight without scrolling. The counter, its numbers and its labels are no smaller than at 360 by 740. The counter keeps out of the right-hand quarter, where a swipe scrolls to everything else.

### Presses

- A press on the counter becomes a drag once it's been 12 CSS pixels from where it began, in any window and by finger or mouse, and stays one even if it comes back. Anything less is a tap, which never slides the dish.
- Two fingers on the page at once call off a press on the counter, and put the sliders back as they were before it, even if one finger is on a slider. The counter doesn't zoom, and does nothing more, even for a mouse, until every finger has lifted.
- A swipe that scrolls the page doesn't aim, even if it begins on a slider.
- Closing a dialog never aims or slides the dish. After the press that closes one, another in the next half second does nothing if it's within 12 pixels for a mouse, or 50 for a finger.
- Once the dish has stopped, a press or a drag on the chart puts the replay at the moment under the pointer, to within 2 pixels. Past either end of the slide, it holds at that end.
- In service, a double click on the main button, or Enter held down on it, counts once. A press on the counter that's held while the dish slides does nothing afterward.

### An evening's service

Evenings are numbered from 1. On evening N, each table gets the recipe that Practice gives the table N places further on, counting round from 7 to 1.

A push counts from the moment that the dish sets off. Nothing calls it off, and aiming does nothing while it slides. A dish that stops unserved is pushed again from where it lies. A table ends when its dish is served or its third push stops. It then has no pushes left, and can only be replayed, or left for the next.

A table's pushes make one *journey*. The soufflé keeps its height and its wobble, its clock stands still between pushes, and a push adds no wobble. The bumps are numbered on, and the trail, the chart, the list and the replay cover the whole journey and show where each push began. The forecast has the coming push's first bumps, as many as in Practice. If there's been a bump already, the beads are colored from the dish up to the last bump forecast.

A dish that's served by the first push earns €4 for each cm, and €20 more if it's at full height and still. The second push earns half of that, the third a quarter, and an unserved dish nothing. The tip and the totals show only once the dish has stopped. After table 7, the paper gives each diner's height, pushes and tip, with the total and the best total. It leads on to the next evening that hasn't had a push, even past 9999.

The sliders keep their settings until the next table, but a reload puts them at the table's last push. You can switch games at any time, and each keeps its own table and sliders. That calls off a slide in Practice. In service, after a switch or a reload, the dish is at its stop, with its review and any tip.

### Choosing an evening

"Choose an evening" is there only in service, at any point, even while the dish slides. Opening it calls off a drag, and keys that are pressed in it don't aim or slide. It opens with an empty field, takes any whole number from 1 to 9999, and names that evening's recipe for table 1. "Begin" or Enter starts that evening at table 1, with a fresh soufflé, three pushes, a total of €0, and the sliders at 45° and 70%. "Back to the counter", Escape and a click outside change nothing.

An evening can be begun until it has had a push. Until one is first chosen, all those before the present one have been played. If the number is bad or the evening has been played, the dialog stays open and says why, and nothing changes. For a played evening, it adds that evenings 7 apart have the same recipes and tips.

### What's saved

The browser keeps each table's best stars, the evening, the best total, the choice of game and whether the sound is on. All its windows share the one evening, and each keeps its own choice of game through a reload. A push that was aimed before another window played is refused. So is a choice of evening, with its reason, if this window hasn't yet heard of another's change.

With storage full or blocked, only Practice can be played. A push that can't be saved isn't played, and an evening isn't begun, from the paper or the dialog, unless both it and the best total can be saved. Nothing changes, the page says why, any dialog stays open, and the same button works once there's room. "Next table" goes on even if it can't be saved, since a reload would take back no push.

A saved value that's impossible costs only itself. A table's score counts as none unless it's a whole number from 0 to 3, and a best total unless it's one from 0 to 420. If the scores can't be read at all, there are no stars. If the evening is impossible or can't be read, service begins again at evening 1, with no record of which evenings were played.

## What's proved and what's only tested

The proofs are in site/src/rules, and cover every shot and every journey. They're about the rules and not the page, and they say what an answer is if there is one. That the rules never panic is only tested.

**The course** is worked out in *ticks* of 5 ms. It's proved that a first push begins at the start, and that the dish stops as soon as the surfaces and rails have used the push up, which is within 27.5 seconds. A later push begins where and when the last one stopped, changes nothing before that, and goes as a first push would from there. A dish that starts clear of the rails is clear of them at every tick. Of the rails that it touches at once, flat sides come before round ends, and otherwise they come as listed.

Which surface and rails a dish is touching, how fast it moves, and which way and how hard it bounces are only tested. One plain model follows it tick by tick, and another works out its exact route, which it has to keep within 0.001 mm of. It's also only tested that each table can give three stars in the chef's direction, and that none can be reached in a straight line.

**The soufflé** is proved to get exactly one bump for each hit, in order, with a kick that goes by how hard the hit was. It's still until the first, and then has what the latest left, faded by the time since. Fading adds no wobble, and a bump never leaves more than the soufflé bears. It sets out at full height, and each bump costs exactly what the rule says, or all that's left if that's less. Height goes at no other time and never returns, even with another push. A bump that calms the soufflé never costs height, and is never blamed for a fall.

The sums for fading, for adding a bump and for sharing a sinking between the sway and the bob are only tested. At every tick, they have to match a plain sum of waves that rounds as the rules do.

**The review** is proved to blame the right bump, to give the height and the wobble at the stop, and to count a dish as served exactly when it stops within 75 mm of the mat's center. The stars follow from it as described, and recording them never lowers any table's best.

**The service** has these proofs:

- Given a review and a number of pushes, the tip is exactly as described. All else being equal, a soufflé that's lower or shakier, or that took more pushes, never earns more.
- A push is allowed exactly when the dish is unserved and has had fewer than three, and it changes no earlier push. Service can go on exactly when the table has ended, and after the seventh it goes to the next evening that hasn't had a push.
- A typed evening is accepted exactly when it's a whole number from 1 to 9999. It can begin exactly when it hasn't had a push, and it starts at table 1. A refusal changes nothing.
- Only a push makes an evening count as played, and a played evening is never forgotten or come back to.
- The recipes go round as described, and an evening's recipes and total depend only on its number and its pushes.
- Reading a saved evening gives what the saved text says, or nothing.

It's only tested that the diners come in order with the right counters, recipes and pushes, that their tips are worked out from those and added up, that a real evening is read back whole, and that an impossible one is refused. Nothing is proved about the best total, or about the two games leaving each other alone.

**The guide and the marks** are proved to tell the truth. The forecast is the coming push's own first bumps, and the guide passes no bump without showing it. The beads lie on its route, and are colored from the journey's first bump to the last one shown. Each bump is marked as the rule says, and each colored bead as the next bump would be if it came there just as hard. That's "stills it" if the wobble goes down to 20 or less, and "calms it" if it goes down but stays above that. Each bump has one number, stacked as described, and each loss has one label, which names its bump and its size. How many bumps the guide shows, and how far it goes beyond them, are only tested.

That a label's room is inside the picture, and clear of the other labels, the numbers, the pushes' marks and the stopped dish, is checked as each label is placed. The search panics if there's no room, and it's proved that no label gets past its check. That there always is room, that the nearest is taken, and that the drawings fit their room are only tested.

**The page** is only tested. That covers its figures, drawings, layouts, presses, keys and dialogs, and whether it asks the rules about the right table and push. It also covers all that's saved, so "a push is never taken back" is only tested through reloads, other windows and full storage. The sounds are neither proved nor tested, apart from their button's setting being saved.

## Known limits

- Stet's pages are experimental. This one has been tried only in Chromium, with emulated touch and no real phone.
- A window under 640 pixels wide has the upright layout, however short it is.
- If a mouse is set to a double click that's slower than half a second, the second half of one that closes a dialog can move the replay, but nothing else. That has no test.
- On a phone with the browser's font size at 24 pixels, the prompt under the counter is cut off. At 360 by 740, "Drag along the trace to replay it." ends at "repla".
- The browser has no lock on its storage, so one of two pushes that are made in two windows within a few milliseconds can be lost. So can the last minute's pushes, if the browser is killed.
- Wobble is kept in whole numbers so that the figures on the page add up, which mostly favors the player. Unrounded, 9% of all 229,320 shots would end at another height, by up to 4 cm, and 71 would get other stars. A test of first pushes lets a bump's wobble be out by 4 for each earlier bump, and never by more than 8.6.
- Between two ticks, a dish can clip a pot or a rail's end by about 0.1 mm, with no bump. About 1 later push in 15,000 does, and a test holds those to 0.106 mm. That no first push does is only tested.

## The code

It's in site/src, where each file's tests are beside it. saving.tests and first_evening.tests span several files, and helpers.tests has what the page's tests share.

| Where | What it has |
|-|-|
| rules/ | The rules and their proofs, with no vars or views. A whole slide is worked out from its shots. |
| practice.stet, service.stet | Each game's state and moves. service.stet also saves the evening, as nothing but its number, its pushes and which other evenings have been played. |
| playback.stet | The dish's progress along a slide, in either game. |
| mode.stet, turn.stet, game.stet | Which game is on, what each game tells the page, and the way to that game for the parts that both share. |
| app.stet | The page, put together for each game from the other files' views. pictures/ has the drawings. |
| drag.stet, keys.stet | Aiming by pointer and by keyboard. |
| fingers.stet, shield.stet, navigation.stet | The guards against a pinch, a double click on a dialog, and a drag that's held while the player goes elsewhere. |
| ../style.css | The layouts, where each begins, and what has to change with them, which includes layout.stet. |

The page uses Stet's look, icons, tabs, dialog and shortcuts. It leaves out extra/data_table, since the bumps are a row of short labels in order of time, and the paper's diners are portraits. The choice of game is two of the look's buttons, and service's row of tables is a plain list, since tabs would take the arrow keys and let a table be chosen. It leaves out tooltips too, since a player on a phone couldn't see them.
