# Slide the Soufflé

The waiter has gone home, so dessert has to be slid to its table. Bank a soufflé across the counter, and time its bumps so that the second cancels the wobble from the first. There are seven tables, each with its own diner, obstacles and recipe.

It's a web page of HTML and SVG, written in Stet. Stet's pages are experimental, and this one has been tried only in Chromium.

    stet run --watch    # serves it at http://127.0.0.1:8080, with Node 22.15 or later
    stet test           # runs the tests, some of which need Chromium
    stet prove          # proves the claims
    stet release        # writes the site to site/dist

## How to play

Drag on the counter to aim, and let go to slide. You can also use the sliders, or the arrow keys and S. The beads along the route show what a bump would do at each spot, so change the push until the big green ones reach the rail. Afterward the trace shows what each bump did, and dragging along it replays the slide. If you're stuck, the chef will give you a direction.

A table gives one star for serving the dish, a second for its full height, and a third if it also stops with a wobble of 20 or less. Your best stars are kept in the browser.

## The rules

- A dish bounces only off a rail or pot that its plate is touching, whichever it touches first, and leaves at the angle at which it came. If it then meets another, that's another bump.
- If it touches two at the same moment, which is within 0.005 mm of travel, they come in this order: the far, left, right and near edges, then the sides of other rails, and then round ends and pots, each as listed in site/src/rules/tables.stet.
- Each bump starts a sway and a bob, at the recipe's own rhythms, on top of any that are already going. What it does depends on how hard it is and when it comes, and not on which side it comes from. The *wobble* is the size of the sway plus the size of the bob, and it fades slowly.
- A soufflé starts 10 cm tall. When its wobble exceeds its strength (what it "bears"), it loses 1 cm for each 10 too many, or part of 10. Sinking soaks up that excess. Height never returns.
- The review blames the bump that added the most wobble, or the earliest of a tie. That needn't be a bump at which height was lost, so the trace marks both.
- A bump is marked in red, as "costs height", exactly when height is lost at it. One that adds wobble to a flat soufflé is marked "adds wobble". The same goes for the forecast and the beads.
- Where bumps' numbers overlap, on the counter or the chart, the blamed one is on top, and then those that cost height.
- Each loss on the counter names its bump, as in "2: −5 cm", and stands as near it as there's room. Once the dish has stopped, each of these labels is inside the picture, and no other label, no bump's number and no dish covers it.
- A dish is served only if it stops with its whole plate on the diner's mat. The diner gets whatever height is left, even none.

## What's proved

These hold for every shot on any counter. The claims are in site/src/rules, and are about calls that don't panic.

- Height goes in whole steps, only at a bump whose wobble is beyond the soufflé's strength, and never returns. Unless the soufflé ends up flat, each bump costs exactly what the rule above says.
- A bump that calms the soufflé never costs height, and is never blamed for a fall.
- A bump counts as "costs height" exactly when height is lost at it. A colored bead does exactly when the next bump, if it came there, would be too much for a soufflé that still has height. Drawing those in red, and which beads are colored, are only tested.
- The review blames the earliest of the bumps that added the most wobble, and gives the height that's left after them all.
- A dish is served exactly when it stops close enough to the mat's center for its plate to fit. Measuring that distance is only tested.
- Stars follow from the review as described, and recording them never lowers any table's best.
- Every dish comes to a stop.
- The bumps' numbers are put in order with the blamed one last, and those that cost height just before it. Drawing them in that order is only tested.
- There are as many labels as losses. The room kept for each is inside the picture, and clear of that kept for other labels, the bumps' numbers and the stopped dish. That's checked as each label is placed, by a search that panics if there's no room. That there always is room, what the labels say, and that the drawings fit their room are only tested.

## What's only tested

- The physics that feeds those rules: where a dish goes, that it bounces only off what it's touching and at the angle at which it came, that it never gets through a rail, how hard each bump is, and how the swings add up, which is compared with a plain sum of waves.
- That each table can give three stars in the chef's direction, and that none can be reached in a straight line.
- The aiming guide and the page itself: its figures and drawings, dragging, touch, keys, interrupted slides and saved stars.

The sounds are neither proved nor tested, apart from the button's setting being saved.

## The code

It's all in site/src. rules/ has no vars or views, and works out a whole slide from a shot. game.stet holds the state, and plays that slide back. pictures/ has the drawings, and the other files are the parts of the page and its input.

The page uses Stet's look, icons, tabs, dialog and shortcuts. It leaves out extra/data_table, since the bumps are a row of short labels under the chart, always in order of time. It leaves out tooltips too, since a player on a phone couldn't see them.
