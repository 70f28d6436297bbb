# Reviews

## 2027-01-09, of 18ae001

Three small bugs were found. None gives a wrong score or loses a stamp.

### What was tried
All of it was on the built site, in Chromium. Phones were emulated.
- Twenty weeks of random packing, putting back, stamping and reloading, at four screen sizes. A separate model of README.md and the handbook agreed with every day's crates, morale, appeals and would-have-beens, and with each verdict's totals.
- Sixteen odd addresses, and links at a memo, in a shift, at a newsletter and at the verdict.
- Reloads, Back from another site, a hidden tab, and two windows side by side.
- Storage that's blocked or full, a save that isn't JSON, and one with an overfull box.
- Double clicks, a held Enter, keys under the dialogs, dragging by touch, and sorting the ledger.

### Bugs
1. **With two windows in sight, the one that's being played is paused, and the other runs on.**
   - Input: with nothing saved, press "Start the belt". Two seconds later, open the plain address in a second window beside the first. Press "Back to work" there, and choose among the requests without packing one yet.
   - Right answer: the first window pauses, and the second goes on. README.md says that "playing in one pauses the others".
   - What it did: both belts ran. After four seconds the handbook opened over the second window, as if the game were paused, but the first window's belt went on. Sixteen seconds later Priya's and Otto's requests had fallen, which can't be taken back. A first tab that's hidden waits as it should.
2. **A line about a link stays after the player has moved on in another tab.**
   - Input: play Monday as far as its newsletter. Follow `?week=seven` or `?week=7` in a second tab. In the first tab, press "On to Tuesday".
   - Right answer: the second tab's line goes. README.md says that it goes "when the player starts a belt, turns a page or chooses a week, in any tab".
   - What it did: the line stayed. It also stayed when the other tab set a paused belt going and packed a request, and when it entered the same week on Monday's memo.
3. **On a phone, the verdict slides sideways onto a blank strip.**
   - Input: on a touch screen at 360×640, finish week 1, press "Face the board", wait five seconds, and swipe left on the verdict.
   - Right answer: nothing moves, since all of the verdict fits the screen.
   - What it did: the page was 447 pixels wide. It slid by 87, which cut off the left of the text and showed a white strip on the right. It's too wide at 390×844 and 844×390 as well. Opening the rules put it right.

### For the owner to decide
Each of these was seen, and may be what's wanted.
- **Trying your own link erases the verdict that you were about to share.** The verdict says that the address is a link. Open that address in a second tab, and both tabs go to Monday's memo without a question. The figures and the ledger can't be got back. README.md says so. Should a link to the week that has just been judged show that week?
- **A link that failed to load opens another week when it's reloaded, and doesn't say so.** With week 2's memo saved, follow `?week=7` while the host answers 503, and then reload. Week 2 opens, and the address changes to `?week=2`. README.md names this gap, but a player who's comparing with a friend gets no hint of it.
- **One broken day costs the whole save, and its week's number.** In a save of week 7, a sound Monday and a Tuesday with five requests in a box opened at week 1's Monday, with the apology. It takes a damaged or edited save. README.md said that just the day is refused.
- **"Go back to Monday?" outlasts the week that it asked about.** Leave it open in week 1. In another tab, go to week 7 and stamp a box. "Start over" in the first tab then erases week 7's day.

### What's called proved
Four slips were planted in a scratch copy, and `stet prove` still passed all 142 claims with each. The tests weren't run on them. README.md's words were corrected to match.
- `line_up` drops every changed worth.
- `line_up` follows each day's appeals with Monday's requests.
- `catch_up` makes a fresh week 1, and not the saved game.
- `readable_week` gives an unreadable save as an empty one, so that a link may replace it.

## 2027-01-09, a second look, of e29e664

Two small bugs were found, both in packing. Neither gives a wrong score or loses a stamp. The first review's findings still stand, since no code has changed.

### What was tried
All of it was on the built site, in Chromium. Phones and tablets were emulated.
- Doing what the memo says, and playing by keys after a blank click, a disabled button or the handbook had taken the focus.
- Drags with a key, a pause, a fall or a second finger in the middle, and a drop on a YES.
- About 6,000 random taps, double taps, swipes, keys and turns of the screen, over 37 days at three sizes. No answer changed, and no error was logged.
- A day with appeals at twenty sizes, from 320×568 to 3440×1300. Nothing covered the chosen tag or a box's buttons. At 568×320 the page is 11 pixels too tall, and there and at 640×360 a long Pack forecast loses its last line.
- Dark mode, forced colors, reduced motion, and a processor slowed six times, which still drew 20 frames a second.
- Back and Forward to a cached page after the save had changed, a frozen tab at the verdict, broken settings, and five saves edited by hand.

### Bugs
1. **Clicking a request and then a box doesn't pack it, though Monday's memo says that it does.**
   - Input: with nothing saved, press "Start the belt". Click Priya's request, and then the middle of box 1.
   - Right answer: the request goes into box 1, or else the memo names the Pack button, as README.md does. The memo is all that a new player is told, and it says "Drag a request to a box, or click one and then the other."
   - What it did: nothing was packed, and nothing said why. Left like that, Priya's request fell and she went ahead unanswered. Only the Pack button takes the click, and at 1280×800 that's the top eighth of the box. Tapping the middle of a box did nothing at five phone sizes either.
2. **After an arrow key during a drag, the box forecasts another request than the one that's dropped.**
   - Input: on week 1's Monday, pack Priya's request in box 1. Drag Dot's over that box, press the right arrow, and let go.
   - Right answer: while Dot's is held, the box goes on saying "Pack the milk race. Offends Priya. Inspires Dot." README.md says that a box's warnings of offense come true.
   - What it did: it said "Pack the pipe repair. Inspires Otto." Letting go packed the milk race, and offended Priya. It can be put back.

### For the owner to decide
Each of these was seen, and may be what's wanted.
- **On a phone, a second tap on "Face the board" can erase the verdict before it's read.** At 390×664, let all of week 1 fall, tap "Face the board", and tap the same spot half a second later. "Start week 2" is now under the finger, so week 2's memo opens, and the figures and the ledger can't be got back. It's the same at 375×667, 393×659, 360×700 and 414×715. A second tap within 0.4 seconds did nothing. README.md says that starting a week doesn't ask. Should that button be somewhere else? "On to Tuesday" and "Start the belt" share a spot too, which skips the memo.
- **A bookmark of the game is a link to the week in which it was made.** The plain address becomes `?week=1` at once, so that's the address a player has to keep. With week 8's Monday memo saved, opening it goes to week 1 without a word, and saves that. The ticket asks for each half of this, but a player who comes back by a bookmark between weeks always loses their place.
