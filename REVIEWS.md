# Reviews

## 2027-01-08, of commit ff355bd

Two bugs were found, both small. None was found in the course, the wobble, the blame or the tips.

### What was tried

The released page was driven in Chromium, by mouse, touch and keys, in windows from 320 to 1,280 pixels wide.

- A separate model played 300,000 journeys, and 257 were opened on the page, among them those with the most bumps (50), the most losses (9) and the longest time (22 s). Every bump's figures, the blame, the height, the serving and the tip agreed. No loss's label was covered or cut off, at 1280 by 800 or at 360 by 740.
- Choosing an evening: odd numbers such as `007`, `+7`, `1e3` and one of 30 digits, keys wherever the focus is, double clicks, and a chosen evening played to its end.
- Saving: storage that's blocked, full, nearly full or cleared in the middle of a slide, a saved evening cut short, impossible stars, two windows, and the browser's Back button.

### Bugs

**1. Going on from the paper can lose the best total for good, if storage is nearly full.**

- Input: with no best saved, play evening 1 up to table 7, with the pushes of `first_evening` in site/src/helpers.tests. Fill localStorage under another key, leaving 31 characters free. Play −159° and 78%, press "Read the paper", and then "Begin evening 2". Remove the filler, play a push, and reload.
- Right answer: the best is €165. README.md says that a finished evening counts toward the best, and that the best is kept. In the same state, "Choose an evening" refuses to leave the evening.
- What it did: the push was saved, the paper said "The best so far is €165", and evening 2 began and was saved. After the reload the best was €0, although there had been room to save it ever since evening 2 began. The only warning was the general "Your changes couldn't be saved on this device."
- It's rare: it happened with 28, 31 and 34 characters free, and not with 35.

**2. A double click on a dialog's button also aims the dish.**

- Input: at 1280 by 800, with nothing saved, go to Dinner service, press "Choose an evening", type 7, and double-click the middle of "Begin".
- Right answer: evening 7 begins with the sliders at 45° and 70%, as README.md says.
- What it did: it began with the sliders at −4° and 100%. No push was played, but the next "Slide" spends one on that aim.
- Likewise, with the sliders at 53° and 76%, a double click on "Back to the counter", which must change nothing, put them at −4° and 100%. One on the paper's "Begin evening 2" gave 24° and 100%, and a double tap on it at 360 by 740 gave 49° and 100%.

### For the owner to decide

README.md names each of these, and each was seen.

- **An evening that has had a push can never be chosen again.** A player who has played up to evening 7 can't choose 3 to compare tips with a friend, and has to choose 10, which is the same under another number. This is README.md's open question.
- **A saved evening that can't be read is dropped without a word.** With the save cut short on evening 10, the page opened on evening 1 with no message, and evening 10, which had had a push, could be begun afresh.
- **Of two pushes made in two windows at the same moment, one is lost without a word.** It happened in 10 tries of 10 when a script timed them to the millisecond. One player could hardly do it by hand.
