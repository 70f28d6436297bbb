# One Answer per Box

A game for the browser. You're the new manager of a chocolate factory, and the staff's requests ride toward you on a belt. You have three boxes of four a day, and everything in a box gets the same yes or no, for the same reason. Last until Friday with the quota of crates made and morale at 0 or better.

    stet run     # serves it at http://127.0.0.1:8080, and needs Node 22.15 or later

It's written in Stet, whose pages are experimental. It has been tried only in Chromium.

## How to play
1. **Pack.** Drag a request into a box. Or choose it, by a click or the arrow keys, and then click an empty place in the box, or press its Pack button or its number. Common sense has to tell you which ideas will make crates. Tap or point at a packed request to read its full wording again.
2. **Stamp.** Pick one of four reasons, and then YES or NO. Each tag gives its request's pro and its con. People like a yes for their pro, or a no for their con.
3. **Read the newsletter,** which says what went ahead, what clashed and who took offense. For each request that didn't go ahead, it says what would have happened if that one alone had.
4. **Live with it.** A no for a poor reason comes back tomorrow as an appeal, and people work better or worse for the company that you put them in.

H hurries the belt. P pauses it and opens the handbook, which has all the scoring and three belt speeds. A week's number decides its requests, so friends can compare the same week: send them the page's address, or have them enter the number beside "Go to week". Your week is saved as you play. After a reload the belt is paused within one place of where it was, and between days you're back at the latest newsletter. A saved day whose requests a later version of the game has changed is played again, along with the days after it, and that morning's memo says so. The belt waits while the tab is hidden. All of a browser's tabs and windows show the one game. Setting the belt going in one pauses the others at once, and just opening one pauses no other.

## Appeals and spirits
- **A request comes back next day as an appeal** if it's refused on Monday to Thursday for any reason but its con. A fallen request doesn't, and an appeal never comes back again. The first answer and that day's figures stand.
- **Appeals ride first,** in yesterday's order. If the sender was dealt a new request for that day, it's never sent. The other new requests follow in their usual order, so the day may be longer. The quota doesn't change.
- **An appeal is packed, stamped and clashes like any other request.** But an irrelevant reason costs 2 morale and a backwards one 4, with a yes or a no. If it falls, that costs 2, and its sender always goes ahead.
- **Yesterday's company changes a request's worth.** It's worth 2 crates more if its sender was inspired yesterday, and 2 fewer if they were offended. That goes for appeals too, and may take a worth to 0 or past 9. It lasts that one day, even if they send nothing. Clashes, and what the newsletter says would have happened, use the changed worth.
- **Nothing carries into another week.**
- **An appeal, and a +2 or −2, are marked** on the belt and in an open box. Once a reason is picked, the box shows who would appeal against a NO. The newsletter says who will, and where spirits changed a figure. The memo names the day's appeals, and each has a marked row in the ledger and counts as a request in the verdict.
- **A box says nothing of appeals on Friday.** On other days it says "Nobody" if none would come. The newsletter mentions appeals only if there will be some.
- **A shelved request that would have clashed** is also given what it would have made "without the clash", at that day's worth.
- **Spirits that a clash swallows aren't mentioned,** since they changed no figure. A day on which nothing goes ahead but a request worth 0 gets the headline "Much ado about" it.
- **A save from before these rules** comes back up to the first day that now has an appeal or a changed worth. From there it's played again, with the memo's apology.

## Links
- **The game's address with `?week=7` on the end is a link to week 7.** Following it chooses that week, as entering 7 beside "Go to week" does. The number is read in the same way, and the rest of the query is ignored. The plain address opens the saved game.
- **A link never throws away a day that the board hasn't judged.** From the start of Monday's belt until the verdict has been seen, it opens the saved game instead. If it's to another week, a line names that week and says how to get there. The ticket for links doesn't make this exception, but the older rule outranks it.
- **Nor does a link replace a save that can't be used.** The memo apologizes first, and the week can be entered there.
- **Once the verdict has been seen, a link starts its week afresh,** even if that's the same week. That goes for opening your own link, and a bookmark is a link like any other. A week that was finished before the game had links has to face the board once more.
- **A reload isn't a link,** and nor is coming Back to the game. They open the saved game if there is one, whichever week the address names. So reloading a link that failed to load opens the saved week, and the link has to be followed again.
- **With anything else for a number, the game opens as usual,** with a line that says the link isn't to a week and gives the range.
- **A line about a link goes when the player starts a belt, turns a page or chooses a week.** It may stay in one tab while the player moves on in another. While the handbook is open the line is in it, and setting a paused belt going counts as starting it.
- **The address names the week that's on the screen,** however it was chosen, and has nothing else after it. Past week 9999 it names none. Keeping it current adds nothing to the browser's history.
- **Monday's memo and the verdict say that the address is a link to this week,** up to week 9999.

## Rules and limits
- **Going ahead unanswered counts as approval,** so it can cause a clash.
- **A resource is booked for one day,** so Monday's van can't clash with Friday's.
- **A week can be chosen** on Monday's memo and on the board's verdict, by its number or by a link, and nowhere else. Enter a whole number from 1 to 9999, and that week's Monday memo opens and is saved. Anything else is refused with a line that gives the range. The verdict's own buttons aren't held to that range, so week 10000 follows 9999.
- **A finished week's ledger isn't kept.** Starting or choosing a week from the verdict discards it without asking.
- **For one second, a tap or click where a newsletter's button was starts no week and no belt.** Nor does one where the handbook was pressed to close it. The spot is 24 pixels wider all round, and a press counts from when it begins. A key, a press elsewhere or a later press works at once.
- **A save that holds no requests isn't trusted,** in any week. It keeps its week's number, and any days that it had are played again, with the memo's apology.
- **No control changes an answer,** other than starting the week over after its question.
- **"Start over" applies to the week that's on the screen when it's pressed,** even if another tab has changed the week since the question was asked.
- **A tapped request's wording stays** until the next tap elsewhere, or until the request is put back or stamped. The tap makes no move, and the belt goes on. A click does the same.
- **A click or tap on the empty part of an open box's tray does what its Pack button does.** While a wording is showing, in any box, it only puts that away. A press that begins on a packed request packs nothing, wherever it ends.
- **A request that's held stays the chosen one** until the drag ends or it leaves the belt, whatever key is pressed or other request is touched. So it's the one that the boxes forecast.
- **The chosen tag is always wholly readable,** even while its request is still coming onto the belt. On a wide screen it waits inside the left edge, over the tag ahead if there is one, whose chocolate can still be clicked.
- **Each line under "Off the end of the belt" names its request,** and none of their sentences comes twice in a newsletter. Box mates who get the same poor reason still make the same retort, each about their own request.
- **On a phone, the belt, the chosen tag and all three boxes are on the screen together.** At 360×640 and at 844×390 that includes each packed request's pro, con, resource and marks, and who would appeal. On a smaller screen a box's requests scroll inside it, and on any screen so may the replies on a lid. An upright phone drops the title and the crates' meter while the boxes are out.
- **The page is never wider than the screen.** Whatever flies in from beyond its edges is cut off there.
- **Not every week has to allow a legend.**
- **Panics may stay unproved.**

## What's proved
These are proved for any requests and any order of moves. Most of the claims are in site/src/rules.

- **Every request is answered in exactly one box, or falls off unanswered.** That holds whenever a day is over. A request falls when it reaches the end of the belt and no sooner. Until then it can be packed into any open box that has room, and no box holds more than four.
- **A stamp applies to everything in its box,** and to nothing else. No move changes an answer, brings back a fallen request, or adds to a stamped box. A stamped box's list, for its lid and the newsletter, has each of its requests once and no others.
- **Workers judge the stated reason against their own request.** It's a good reason just when it's their pro with a yes, or their con with a no, and backwards just when it's the other way round. A good reason always pleases more than an irrelevant one, and that more than a backwards one. A poor reason always costs more on appeal, and a good one pleases just as much.
- **Box mates compare notes.** A chore or a grand plan is offended just when there's a whim in its box. Anyone who isn't offended is inspired just when someone else's grand plan is there. Being offended always lowers their mood and being inspired raises it.
- **Approved requests that need the same resource on one day always clash,** and no others do. A request in a clash always loses crates, and does worse than it would have alone. One that isn't approved changes no crates, and any other makes or loses just its worth that day.
- **A fallen request is decided by its sender,** who goes ahead just when they're headstrong or fed up, or it's an appeal. They're fed up just when they began the day at −3 or lower. Adding up their mood is only tested.
- **A request comes back as an appeal just when it was refused the day before, for any reason but its con, and wasn't an appeal then.** It's the same request, and comes once. A Monday has no appeal and no changed worth. An open box's list of who would appeal has just those whom its NO would send back, and on Friday there's no list.
- **Appeals ride first, and yesterday's company changes a request's worth.** The appeals come in yesterday's order, and then everyone else's new requests, in the order dealt. A request is worth 2 more just when its sender was inspired, 2 fewer just when they were offended, and otherwise what it usually is. This is proved of the step that works out a morning from the day before. It's only tested that the step is given that day's new requests, and that its order and worths reach the belt and the newsletter's would-have-beens.
- **The newsletter sorts every request under the right heading:** in its resource's clash, among what happened, or among what didn't. That none is there twice is only tested.
- **A day in play keeps its requests and its answers until it's on the record.** It changes only by moving the belt, packing, putting back and stamping. The one move that ends it sooner is to start the week over, which the page does only after a yes to its question. That a reload or a second tab takes nothing back is only tested.
- **The record has each day as it was played,** with its requests, its fed-up workers and its boxes. A finished day is always accepted, and an unfinished one never is. It stays there unchanged, whatever becomes of its appeals, until the board has met or the week is started over.
- **Choosing a week never throws away a day that the board hasn't judged.** The choice begins a week just at the verdict or at Monday's memo, and changes nothing anywhere else. An entry is taken just when it's a whole number from 1 to 9999. Saved days that can't be used aren't protected: once the memo has apologized for them, a choice writes over them. That a tab which missed another's play can't choose a week over it is only tested.
- **With a sound save, a link does just what entering its number would.** It gives the same fresh week at Monday's memo or once the verdict has been seen, and otherwise changes nothing. A link replaces a readable save only if that holds no day, or a whole week that's marked as judged. It's only tested that an unreadable save is left alone, that the number is read from the address, that showing the verdict saves the mark, and that a reload isn't taken for a link.
- **A save never puts a stamp on another request.** It holds each day's requests, and a day comes back only if its belt would have the same ones now, with the same appeals and worths, apart from the wording of a tag or a story. No day comes back from a save that holds no requests. While the deal is unchanged, every saved day comes back with its requests and its stamps, and one that was being worked comes back as it was saved. The next morning has the same appeals and worths too.
- **The board's verdict follows from the week's figures:** whether the quota was made, whether morale is 0 or better, and for a legend, whether both were beaten by 25 or more. Adding up those figures is only tested.
- **Nobody sends two requests in a day,** appeals included.

### Where the proofs stop
- They're about calls that return, so they don't rule out a panic.
- They don't say what's drawn, or that a control makes the move that its label names.
- They cover the game's moves, but not the page putting another game in its place. The compiler checks that a game is loaded only as the page opens or hears from another tab, and that only saving.stet writes to storage. That it's the saved game which is loaded is only tested. So is the lack of an Undo: no claim would notice if game.stet kept an earlier copy of the game and put it back, and only the test of every control, below, would.
- The proof about saves leaves out JSON, the browser's storage, and when the page saves. The browser has no lock, so if two tabs save within a few milliseconds, one's move may be lost. Stet's claims about a page's handlers are experimental.

### What's checked when a save is read
- A save with a broken day is refused whole. If any day has an overfull box, or a request that has fallen too soon, week 1 opens with the memo's apology. A save that's edited by hand and keeps the rules is played as it stands.

## What's only tested
- The size of each change in mood, the day's and the week's totals, and the quota. Generated weeks are scored again by a plain model of the handbook, which works out its own appeals and spirits.
- The deal: no request is dealt twice in a week, and weeks 1 to 20 still deal the same requests in the same order. A checksum of each week covers every request's topic, sender, kind, pro, con, resource and usual worth.
- The balance, for weeks 1 to 8. A search that sees each day in advance earns the best verdict, and ignoring, approving or refusing everything gets you dismissed.
- That the newsletter reports each request once, and that what it says would have happened does when the day is replayed. A box's warnings of clashes, offense and appeals come true too.
- Saving. In drawn games, no move is lost to a reload or to a second tab, and a spoiled save gets an apology. A tab that missed another's save doesn't write over it. Three saves that the game wrote before it had appeals open where they should.
- That the address names the week on the screen, in every tab and after a reload or Back, and adds nothing to the history. An earlier visit stands in for another site there, and Back to a real one was tried by hand. The lines about links are tested too, with their fit on a phone.
- That no control changes an answer. After a stamp, a test finds each control that the day offers, in dialogs too, and each shortcut in the handbook. It uses each on a fresh stamp, and looks at the box before and after a reload. Another presses the other keys, with and without modifiers. They don't try gestures, such as a double click or a swipe.
- That a request lands as its box forecast. Drawn points of the trays are pressed in three layouts, and drawn drags are met with keys, a second finger and another tab's save.
- That only the belt that was last set going runs. Three windows take drawn turns, with storage full too. If two act within a few milliseconds, both may be paused.
- That a second tap starts no week and no belt, at drawn times and places, at six sizes.
- That no animation widens the page, on each screen of a week and with each verdict's title, at six sizes. Page tests skip animations, so the scripts in test/ drive Chromium themselves.
- The belt's timing: each day's speed, each pace, and that it waits while it's paused or the tab is hidden.
- The phone's layout, in Chromium with a simulated touch screen. Drawn boxes, with and without marks, are filled and stamped at 360×640 and 844×390, and the buttons are checked at six other sizes. The fit is close, so a phone with wider fonts may have to scroll a full box's requests.
- That the chosen tag is all on a wide screen, at three sizes. That nothing is drawn over it was only looked at.
- All that the page shows and does: the marks, who's listed under each box, the five verdicts, its figures, dragging, keys, tooltips, a tapped request's wording and where a week can be entered. Nothing tests how the noises sound, or most of the stories' and voices' wording.

To check it all, run `stet prove --thorough` and `stet test --thorough --scripts`. The tests need Chromium, and the scripts need Node too.

## The code
| In site/src | What it has |
|-|-|
| rules/ | The belt and boxes (shift), workers' reactions, a day's outcomes and clashes, what it leaves for the next (overnight), the week, the game in progress (play), what's saved of it, and following a link |
| words/ | The seventy requests, what the workers say, and the newsletter's stories |
| game.stet | The state, and what the player can do to it |
| address.stet, hand.stet, keys.stet, saving.stet, slips.stet, sound.stet, windows.stet | The page's address, dragging, shortcuts, storage, second taps, noises, and pausing other windows |
| views/ | The screens and drawings, each with its styles beside it |

It uses Stet's look, icons, dialog, shortcuts, tooltips, floating and data_table, and the dragging part of extra/sortable. It leaves out sortable's lists, since the belt moves by itself and a box has no order. It leaves out toasts, which would cover a box during play, so a line about a link is part of the page. A tapped request's wording is in a floating panel, since a tooltip hides at a press, and a popover of widgets/menus is a button, which a request that holds its own Put back button can't be.
