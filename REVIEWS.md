# Reviews

## 2027-01-08, of commit ff355bd

Two bugs were found, both small. None was found in the course, the wobble, the blame or the tips.

### What was tried

The released page was driven in Chromium, by mouse, touch and keys, in windows from 320 to 1,280 pixels wide.

- A separate model played 300,000 journeys, and 257 were opened on the page, among them those with the most bumps (50), the most losses (9) and the longest time (22 s). Every bump's figures, the blame, the height, the serving and the tip agreed. No loss's label was covered or cut off, at 1280 by 800 or at 360 by 740.
- Choosing an evening: odd numbers such as `007`, `+7`, `1e3` and one of 30 digits, keys wherever the focus is, double clicks, and a chosen evening played to its end.
- Saving: storage that's blocked, full, nearly full or cleared in the middle of a slide, a saved evening cut short, impossible stars, two windows, and the browser's Back button.

### Bugs

**1. Going on from the paper can lose the best total for good, if storage is nearly full.**

- Input: with no best saved, play evening 1 up to table 7, with the pushes of `first_evening` in site/src/helpers.tests. Fill localStorage under another key, leaving 31 characters free. Play −159° and 78%, press "Read the paper", and then "Begin evening 2". Remove the filler, play a push, and reload.
- Right answer: the best is €165. README.md says that a finished evening counts toward the best, and that the best is kept. In the same state, "Choose an evening" refuses to leave the evening.
- What it did: the push was saved, the paper said "The best so far is €165", and evening 2 began and was saved. After the reload the best was €0, although there had been room to save it ever since evening 2 began. The only warning was the general "Your changes couldn't be saved on this device."
- It's rare: it happened with 28, 31 and 34 characters free, and not with 35.

**2. A double click on a dialog's button also aims the dish.**

- Input: at 1280 by 800, with nothing saved, go to Dinner service, press "Choose an evening", type 7, and double-click the middle of "Begin".
- Right answer: evening 7 begins with the sliders at 45° and 70%, as README.md says.
- What it did: it began with the sliders at −4° and 100%. No push was played, but the next "Slide" spends one on that aim.
- Likewise, with the sliders at 53° and 76%, a double click on "Back to the counter", which must change nothing, put them at −4° and 100%. One on the paper's "Begin evening 2" gave 24° and 100%, and a double tap on it at 360 by 740 gave 49° and 100%.

### For the owner to decide

README.md names each of these, and each was seen.

- **An evening that has had a push can never be chosen again.** A player who has played up to evening 7 can't choose 3 to compare tips with a friend, and has to choose 10, which is the same under another number. This is README.md's open question.
- **A saved evening that can't be read is dropped without a word.** With the save cut short on evening 10, the page opened on evening 1 with no message, and evening 10, which had had a push, could be begun afresh.
- **Of two pushes made in two windows at the same moment, one is lost without a word.** It happened in 10 tries of 10 when a script timed them to the millisecond. One player could hardly do it by hand.

## 2027-01-08, a second review, of commit 6d18a31

Two more bugs were found, both in the layout on a phone. The first costs pushes, and the second is only a cut-off line. The code hasn't changed since the review above, whose findings weren't tried again.

### What was tried

The released page was driven in Chromium, with a mouse, keys and an emulated touch screen. No real phone was used.

- The guide and the replay, against a separate model: 609 forecasts, in Practice and for later pushes in service, their 20,948 beads, and 399 presses on the chart. All agreed. Each table's advice fits the three-star shots in the chef's direction.
- About 2,000 random presses, drags, keys and reloads, in two windows at a time, through 16 evenings. No push was taken back, no star was lost, and each window's tally and best always agreed with the model.
- Double clicks and taps on the buttons outside the dialogs, held keys, locked sliders, a second mouse button or the wheel during a drag, and Practice and "Next table" with storage full and then freed.
- Phones held sideways, tablets, large lettering, forced colors, Arabic and German locales, a processor 6 times slower, and which notes are played.

### Bugs

**1. On a phone that's held sideways, the counter fills the screen, and a swipe to scroll past it spends a push.**

- Input: on a touch screen of 740 by 360, with nothing saved, tap "Dinner service". The dish and "Slide" are both below the screen's edge. To get to them, swipe up the middle, from (370, 340) to (370, 20).
- Right answer: the player can get to the dish, the sliders and the main button without playing. A push is never taken back, so one shouldn't be lost on the way to the controls.
- What it did: the page didn't scroll. It played 63° and 100%, on a dish that had never been in sight, and flattened the soufflé to 0 cm. That stood after a reload. The same swipe spent a push at 667 by 375, 800 by 360, 812 by 375 and 844 by 390.
- A swipe that begins on the header does scroll, but the picture is 724 by 446, which is taller than the screen. With the page 260 pixels down, it's all that there is to touch, apart from 8 pixels at each side. Each swipe there spent another push. Once the table had ended, swipes did nothing, and only one in that margin could scroll on to the review and "Next table".

**2. With very large lettering on a phone, the prompt under the counter is cut off.**

- Input: set the browser's font size to 24 pixels, and at 360 by 740 play 53° and 76%.
- Right answer: "Drag along the trace to replay it." can be read whole, as it can with a font size of 20.
- What it did: the line ran 50 pixels past the panel's edge, and ended at "repla". The page can't be scrolled sideways to the rest.

### For the owner to decide

Each of these was seen, and README.md allows it.

- **A pinch to zoom in on the counter spends a push.** At 360 by 740, in service, two fingers spread from the middle of the picture didn't zoom, and played 46° and 88%. The first finger counts as a drag, and the second is ignored. The counter is small there, so a player may well try it.
- **If the browser is killed, a push is taken back and its height returns.** On evening 1, after 39° and 42%, a push of 100° and 60% left 6 cm and one push. Chromium was killed once the dish had stopped, and reopened with 10 cm and two pushes, and no message. README.md names this gap.
- **The stopped dish can hide the blamed bump's number on the counter.** In Practice, at table 7, 81° and 59% says "Blame bump 1", and only the top of that bump's ring shows from behind the soufflé. The chart and the list still show it.
