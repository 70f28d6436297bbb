# One Answer per Box

This is a game for the browser about deciding too much, too fast. You're the new manager of a chocolate factory, and the staff's requests ride toward you on a belt. You have three boxes of four a day, and everything in a box gets the same yes or no, for the same reason. To keep your job, end Friday with the quota of crates made and morale at 0 or better.

To start it, run `stet run` in this folder and open http://127.0.0.1:8080. You need Stet, and Node 22.15 or later. Stet's pages are experimental, and the game has been tried only in Chromium.

## How to play
1. **Pack.** Drag a request into a box. Or choose it, by a click or the arrow keys, and then click an empty place in the box, or press its Pack button or its number. Common sense has to tell you which ideas will make crates.
2. **Stamp.** Pick one of the four reasons, and then YES or NO. Each tag gives its request's pro and its con. People like a yes for their pro, or a no for their con.
3. **Read the newsletter.** It says what went ahead, what clashed and who took offense.

H hurries the belt. P pauses it and opens the handbook, which has the scoring, the keys and three belt speeds.

### A first Monday
The game begins at week 1. Choose Gentle if you'd like more time, and press "Start the belt".

1. Pack Priya's and Otto's requests in box 1, and Dot's in box 2.
2. Under box 1, press Safety and then YES.
3. When Greta's request comes along, pack it in box 2. Press Taste there, and then NO.
4. Let the other three fall, and press "Read the newsletter".

The headline is "Three cheers for the salted caramel", and the day's figures are these.

| Request | What happened | Crates | Morale |
|-|-|-|-|
| Priya's salted caramel | It got a yes for an irrelevant reason. | +9 | 0 |
| Otto's pipe repair | It got a yes for its pro, and Priya's grand plan inspired him. | +4 | +4 |
| Dot's milk race | It got a no for an irrelevant reason. | | −2 |
| Greta's kippers | They got a no for their con. | | +1 |
| Yuki's rabbit mold | It fell, and Yuki gave up. | | −1 |
| Inés's love notes | They fell, and Inés gave up. | | −1 |
| Jun's slicer lesson | It fell, and Jun went ahead anyway. | +3 | −1 |
| **Today** | | **+16** | **0** |

That's 16 of the week's 44 crates. On Tuesday, Dot will be back with an appeal, and Otto's request will be worth 2 crates more.

## Rules and limits

### The belt and the boxes
- Every request is either answered in one box, or falls off the end. You can put one back until its paper cup goes over the end, or its box is stamped.
- No control changes an answer, other than starting the week over, which asks first.
- Only the chosen request can be packed, and each box forecasts whom it would offend or inspire. A request that you're dragging stays chosen until the drag ends or it leaves the belt, whatever else you press.
- Point at a packed request to read its full wording, or tap or click it. That makes no move, and the belt goes on. A tapped wording stays until you press elsewhere, or the request is put back or stamped.
- A tap or click on an open box's empty part does what its Pack button does. But while a wording is showing in any box, it only puts that away. A press that begins on a packed request packs nothing, wherever it ends.
- The belt is faster each day, and waits while the tab is hidden.

### Morale
| What a worker gets | Morale |
|-|-|
| A yes, or a no | +1, or −1 |
| A good reason, which is a yes for their pro or a no for their con | +2 |
| An irrelevant reason, which is neither their pro nor their con | −1, or −2 on appeal |
| A backwards reason, which is a yes for their con or a no for their pro | −2, or −4 on appeal |
| Offense, when their chore or grand plan is boxed with a whim | −2 |
| Inspiration, when they're boxed with someone else's grand plan and aren't offended | +1 |
| No answer | −1, or −2 on appeal |
| A clash | −2 |

### Crates and clashes
- A request that goes ahead makes or loses its worth in crates.
- A fallen request goes ahead if its sender is headstrong or fed up, or if it's an appeal. Anyone who begins a day at −3 or lower is fed up. The tag says what they'll do.
- Requests that go ahead on one day and need the same resource clash, even if they went ahead unanswered. Each loses any good that it would have done, keeps any harm, and costs 2 crates more. Monday's van can't clash with Friday's.

### Appeals and spirits
- A request that's refused on Monday to Thursday, for any reason but its con, comes back next day as an appeal. A fallen request doesn't, and an appeal never comes back again. The first answer and that day's figures stand.
- Appeals ride first, in yesterday's order, and each replaces any new request from its sender. The other new requests follow in their usual order, so the day may be longer, though the quota doesn't change. An appeal is packed and stamped, and clashes, like any other request.
- Someone who was inspired yesterday is in good spirits, and their request is worth 2 crates more. If they were offended, it's worth 2 fewer. That goes for appeals too, and may take a worth to 0 or past 9. It lasts one day, even if they send nothing. Clashes and the newsletter use the changed worth.
- An appeal, and a +2 or −2, are marked on the belt and in an open box. The memo names the day's appeals. Each has a marked row in the verdict's ledger, and counts there as a request.
- Once a reason is picked, a box says who would appeal a NO, or "Nobody". On Friday it says nothing of appeals.

### The newsletter
- For each request that didn't go ahead, it says what would have happened if that one alone had. If that's a clash, it also says what the request would have made without the clash.
- It says who will appeal, if anyone will. It says where spirits changed a figure, so it leaves out those that a clash swallowed.
- If nothing goes ahead but a request that's worth 0, the headline is "Much ado about" it.
- Each line under "Off the end of the belt" names its request, and none of their sentences comes twice. Box mates who get the same poor reason make the same retort, each about their own request.

### Weeks and the verdict
- A week's number decides its requests, so friends can compare the same week. No appeal or changed worth carries into another week.
- After Friday, the board judges whether you met each goal. Beating both by 25 or more makes you a legend, though not every week may allow that.
- A week can be chosen only on Monday's memo and on the verdict. Enter a whole number from 1 to 9999 beside "Go to week", and that week's memo opens and is saved. Anything else is refused with a line that gives the range. The verdict's own buttons can go on to week 10000 and beyond.
- Starting or choosing a week from the verdict discards its ledger without asking.
- So that a second tap can't skip a screen, a tap or click starts no week and no belt for one second where a newsletter's button was, or where the handbook was closed. That spot is 24 pixels wider all round, and a press counts from when it begins. A key or a press elsewhere works at once.

### Links
- The address names the week that's on the screen, as in `?week=7`, and has nothing else after it. Monday's memo and the verdict say that it's a link. Past week 9999 it names no week, and they don't. Keeping it current adds nothing to the browser's history.
- Following a link does what entering its number would, and the rest of the query is ignored. Once the verdict has been seen, even your own link or a bookmark starts its week afresh. If a finished week's save doesn't record that, you have to face the board once more.
- From the start of Monday's belt until the verdict has been seen, a link opens the saved game instead. If it's to another week, a line names that week and says how to get there.
- If a link has anything else for a number, the game opens as usual, with a line that says so and gives the range.
- Either line goes when you set a belt going, turn a page or choose a week. It's in the handbook while that's open, and it may stay in one tab while you move on in another.
- The plain address opens the saved game. So do a reload and Back, if there is one, whichever week the address names. A link that failed to load therefore has to be followed again.

### Saving
- Your week is saved as you play. After a reload the belt is paused within one place of where it was, and between days you're back at the latest newsletter. If storage is full, the game says so and goes on.
- What can't be used of a save is played again, and that morning's memo apologizes. No link replaces such a save, but playing on or entering a week does.
  - If a day's requests, appeals or worths aren't those that the game would give it now, you go on from that day.
  - If the save doesn't hold its requests, you keep only the week's number.
  - If it can't be read, or any day breaks the rules, as an overfull box or a request that fell too soon does, week 1 opens.
- A save that's edited by hand and keeps the rules is played as it stands. Settings that can't be read go back to Brisk, with the sound on.

### Tabs and windows
- All of a browser's tabs and windows show the one game. Setting the belt going in one pauses the others at once, but just opening one doesn't.
- A tab that missed another's save takes it up, and doesn't write over it.
- "Start over" applies to the week that's on the screen when it's pressed, even if another tab has changed the week since the question was asked.
- If two tabs act within a few milliseconds, one's move may be lost, or both may be paused.

### Screens
- The chosen tag is always wholly readable. On a wide screen, one that's still arriving waits inside the left edge, over any tag ahead, whose chocolate can still be clicked.
- On a phone, the belt, the chosen tag and all three boxes are on the screen together. At 360×640 and 844×390 that includes each packed request's pro, con, resource and marks, and who would appeal. An upright phone drops the title and the crates' meter while the boxes are out.
- On a smaller screen, or with wider fonts, a box's requests scroll inside it. The replies on a lid may scroll on any screen.
- The page is never wider than the screen, so whatever flies in is cut off at the edge.

## What's proved
These hold for any requests and any order of moves. Most of the claims are in site/src/rules.

- **Answers.** When a day is over, every request is in exactly one stamped box, or has fallen. It falls just when it reaches the end, and while it's on the belt it can go in any open box that has fewer than four. A stamp applies to everything in its box and to nothing else, and the box's list has each of those requests once and no others. No move of the day changes an answer, brings back a fallen request or adds to a stamped box.
- **Feelings.** A reason is good, irrelevant or backwards, and a box mate is offended or inspired, just when the table says so. The amounts are only tested, but a good reason pleases more than an irrelevant one, and that more than a backwards one. Only a poor reason costs more on appeal. Offense lowers a mood, and inspiration raises it.
- **Crates.** A fallen request goes ahead just when the rules above say. Approved requests that need the same resource on one day always clash, and no others do. One that's in a clash loses crates, and does worse than it would have alone. Any other approved request makes or loses just its worth, and the rest change nothing.
- **Appeals.** A request comes back just when the rules above say, and an open box lists just those whom its NO would send back. The step that works out a morning puts the appeals and the new requests in the right order, with the right worths. A Monday has no appeal or changed worth, and nobody sends two requests in a day.
- **The newsletter and the verdict.** Every request is sorted under the right heading, and the verdict follows from the week's crates, quota and morale.
- **The record.** A day in play keeps its requests and answers. It can go on the record just when it's finished, and stays there as it was played until the board has met. Only starting over ends either sooner, and the page does that only after a yes to its question.
- **Choosing a week.** An entry is taken just when it's a whole number from 1 to 9999, and begins a week just at Monday's memo or the verdict. With a sound save, a link does the same. It replaces a readable save only if that holds no day, or a whole week that's marked as judged.
- **Saves.** While the deal is unchanged, every saved day comes back with its requests and stamps, and the next morning has the same appeals and worths. A day comes back only if the save holds the same requests, appeals and worths as it would have now, apart from their wording, so no stamp lands on another request.

The proofs don't rule out a panic. They say nothing of what's drawn, of which control makes which move, or of JSON and the browser's storage. Nor would they notice the page putting another game in place of this one, as an Undo would. The compiler checks only that a game is loaded in two places in game.stet, and that just saving.stet writes to storage. Stet's claims about a page's handlers are experimental.

## What's only tested
- **The figures.** A plain model of the handbook scores generated weeks again. That checks the size of each change in mood, the sums that make a worker fed up, the totals, the quota, and that each morning gets the right new requests and worths. The newsletter reports each request once, and what it says would have happened does in a replay. A box's forecasts of clashes, offense and inspiration come true.
- **The deal and the balance.** No request is dealt twice in a week, and weeks 1 to 20 keep their deals. In weeks 1 to 8, a search that sees each day in advance makes a legend, while ignoring, approving or refusing everything gets you dismissed.
- **Saving and tabs.** Drawn games lose no move to a reload or a second tab, a spoiled save gets an apology, and only the belt that was last set going runs.
- **Links.** The tests cover reading the address and keeping it current, telling a reload from a link, marking a week as judged, and leaving an unreadable save alone. An earlier visit stands in for going Back to another site.
- **That no control changes an answer.** After a stamp, the tests find and use each control that the day offers, and press the keys with and without modifiers. They try no gestures, such as a double click or a swipe.
- **All that the page shows and does.** That includes the Monday above, the belt's timing, drags, taps and the layouts. Phones are emulated.

Nothing tests how the noises sound, most of the stories' and voices' wording, or that nothing is drawn over the chosen tag.

## Running the checks
    stet prove --thorough               # takes under a minute
    stet test --thorough --scripts      # takes about a quarter of an hour
    stet test site/src/taps.tests       # runs one file's tests

The tests need Node, and Chromium on the PATH or named by CHROME_PATH. Where Chromium can't have its sandbox, as for root, set STET_NO_BROWSER_SANDBOX=1. Page tests skip animations, so the scripts in test/ drive Chromium themselves to check the page's width.

## Where the code is
Most tests are in the .tests file beside the code that they check. Those of final answers, phones and odd saves have files of their own.

| In site/src | What it has |
|-|-|
| rules/ | The rules and their claims, with the plain model in scoring.tests |
| words/ | The seventy requests, what the workers say, and the newsletter's stories |
| game.stet | The game in play, and its moves |
| clock.stet, cursor.stet | The belt's timing, and the chosen request |
| hand.stet, keys.stet, taps.stet, slips.stet | Dragging, shortcuts, taps in a box, and second taps |
| address.stet, saving.stet, windows.stet, sound.stet | Links, storage, pausing other windows, and noises |
| app.stet, views/ | The screens, each with its styles beside it. site/style.css lists the layouts |
| support/ | What the page tests share, such as opening a game |

The page uses Stet's look, icons, dialog, shortcuts, tooltips, floating and data_table, and the dragging part of extra/sortable. It leaves out sortable's lists, since the belt moves by itself and a box has no order, and toasts, which would cover a box during play. A tapped wording is in a floating panel, because a tooltip hides at a press, and a popover of widgets/menus is a button, which can't hold the Put back button.
