# Reviews

## 2027-01-09, of 18ae001

Three small bugs were found. None gives a wrong score or loses a stamp.

### What was tried
All of it was on the built site, in Chromium. Phones were emulated.
- Twenty weeks of random packing, putting back, stamping and reloading, at four screen sizes. A separate model of README.md and the handbook agreed with every day's crates, morale, appeals and would-have-beens, and with each verdict's totals.
- Sixteen odd addresses, and links at a memo, in a shift, at a newsletter and at the verdict.
- Reloads, Back from another site, a hidden tab, and two windows side by side.
- Storage that's blocked or full, a save that isn't JSON, and one with an overfull box.
- Double clicks, a held Enter, keys under the dialogs, dragging by touch, and sorting the ledger.

### Bugs
1. **With two windows in sight, the one that's being played is paused, and the other runs on.**
   - Input: with nothing saved, press "Start the belt". Two seconds later, open the plain address in a second window beside the first. Press "Back to work" there, and choose among the requests without packing one yet.
   - Right answer: the first window pauses, and the second goes on. README.md says that "playing in one pauses the others".
   - What it did: both belts ran. After four seconds the handbook opened over the second window, as if the game were paused, but the first window's belt went on. Sixteen seconds later Priya's and Otto's requests had fallen, which can't be taken back. A first tab that's hidden waits as it should.
2. **A line about a link stays after the player has moved on in another tab.**
   - Input: play Monday as far as its newsletter. Follow `?week=seven` or `?week=7` in a second tab. In the first tab, press "On to Tuesday".
   - Right answer: the second tab's line goes. README.md says that it goes "when the player starts a belt, turns a page or chooses a week, in any tab".
   - What it did: the line stayed. It also stayed when the other tab set a paused belt going and packed a request, and when it entered the same week on Monday's memo.
3. **On a phone, the verdict slides sideways onto a blank strip.**
   - Input: on a touch screen at 360×640, finish week 1, press "Face the board", wait five seconds, and swipe left on the verdict.
   - Right answer: nothing moves, since all of the verdict fits the screen.
   - What it did: the page was 447 pixels wide. It slid by 87, which cut off the left of the text and showed a white strip on the right. It's too wide at 390×844 and 844×390 as well. Opening the rules put it right.

### For the owner to decide
Each of these was seen, and may be what's wanted.
- **Trying your own link erases the verdict that you were about to share.** The verdict says that the address is a link. Open that address in a second tab, and both tabs go to Monday's memo without a question. The figures and the ledger can't be got back. README.md says so. Should a link to the week that has just been judged show that week?
- **A link that failed to load opens another week when it's reloaded, and doesn't say so.** With week 2's memo saved, follow `?week=7` while the host answers 503, and then reload. Week 2 opens, and the address changes to `?week=2`. README.md names this gap, but a player who's comparing with a friend gets no hint of it.
- **One broken day costs the whole save, and its week's number.** In a save of week 7, a sound Monday and a Tuesday with five requests in a box opened at week 1's Monday, with the apology. It takes a damaged or edited save. README.md said that just the day is refused.
- **"Go back to Monday?" outlasts the week that it asked about.** Leave it open in week 1. In another tab, go to week 7 and stamp a box. "Start over" in the first tab then erases week 7's day.

### What's called proved
Four slips were planted in a scratch copy, and `stet prove` still passed all 142 claims with each. The tests weren't run on them. README.md's words were corrected to match.
- `line_up` drops every changed worth.
- `line_up` follows each day's appeals with Monday's requests.
- `catch_up` makes a fresh week 1, and not the saved game.
- `readable_week` gives an unreadable save as an empty one, so that a link may replace it.
