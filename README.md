# One Answer per Box

A game for the browser. You're the new manager of a chocolate factory, and the staff's requests ride toward you on a belt. You have three boxes of four a day, and everything in a box gets the same yes or no, for the same reason. Last until Friday with the quota of crates made and morale at 0 or better.

    stet run     # serves it at http://127.0.0.1:8080, and needs Node 22.15 or later

It's written in Stet, whose pages are experimental. It has been tried only in Chromium.

## How to play
1. **Pack.** Drag a request into a box. Or choose it, by a click or the arrow keys, and then press the box's Pack button or its number. Common sense has to tell you which ideas will make crates.
2. **Stamp.** Pick one of four reasons, and then YES or NO. Each tag gives its request's pro and its con. People like a yes for their pro, or a no for their con.
3. **Read the newsletter,** which says what went ahead, what clashed and who took offense.

H hurries the belt. P pauses it and opens the handbook, which has all the scoring and three belt speeds. A week's number decides its requests, so friends can compare the same week. Your week is saved with each newsletter. A reload goes back to the latest one, and an unfinished day is played again.

## The rules that it keeps
These are proved, in site/src/rules, for any requests and any order of moves.

- **Every request is answered in exactly one box, or falls off unanswered.** That holds whenever a day is over, and only such a day goes on the week's record. A request falls when it reaches the end of the belt and no sooner, and no box holds more than four.
- **A stamp applies to everything in its box,** and to nothing else. No move changes an answer, brings back a fallen request, or adds to a stamped box.
- **Workers judge the stated reason against their own request.** It's a good reason just when it's their pro with a yes, or their con with a no, and backwards just when it's the other way round.
- **Box mates compare notes.** A chore or a grand plan is offended just when there's a whim in its box. Anyone who isn't offended is inspired just when someone else's grand plan is there.
- **Approved requests that need the same resource always clash,** and no others do. A request in a clash always loses crates, and does worse than it would have alone. One that isn't approved changes no crates.
- **A fallen request is decided by its sender,** who goes ahead just when they're headstrong or fed up. Working out who's fed up is only tested.

The brief leaves two things open. Here a resource is booked for one day, and a sender who goes ahead unanswered counts as approved, so they can cause a clash.

## What's only tested
- The size of each change in mood, the day's and the week's totals, the quota and the verdict.
- The deal: no request comes twice in a week, and nobody sends two in a day.
- The balance, for weeks 1 to 8. A search that sees each day in advance earns the best verdict, and ignoring, approving or refusing everything gets you dismissed.
- That the newsletter reports each request once, and that a box's warnings of clashes and offense come true.
- All that the page shows and does: its figures, dragging, keys, pausing, saving and the phone's layout. Nothing tests how the noises sound.

To check it all, run `stet prove --thorough` and `stet test --thorough --scripts`. The tests need Chromium.

## The code
| In site/src | What it has |
|-|-|
| rules/ | The belt and boxes (shift), workers' reactions, a day's outcomes and clashes, and the week |
| words/ | The seventy requests, what the workers say, and the newsletter's stories |
| game.stet | The state, and what the player can do to it |
| hand.stet, keys.stet, saving.stet, sound.stet | Dragging, shortcuts, storage and noises |
| views/ | The screens and drawings, each with its styles beside it |

It uses Stet's look, icons, dialog, shortcuts and data_table, and the dragging part of extra/sortable. It leaves out sortable's lists, since the belt moves by itself and a box has no order. It leaves out toasts, which would cover a box during play, and tooltips, since a phone can't hover.
