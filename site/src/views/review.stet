// Friday night: the board's verdict, and the record of the week.
import ../game
import ../rules/week { Verdict, legend_margin }
import ../slips
import ../words/phrases { figure, signed }
import ./ledger { Ledger }
import ./link_notes { LinkHint }
import ./staff { Staff }
import ./week_choice { WeekChoice }

pub view Review() {
  live verdict = game.week.verdict()
  live outcomes = game.week.outcomes()

  <article class="review">
    <header>
      <p class="letterhead">
        "Pemberton’s Chocolates · The board’s verdict on week {game.week.number}"
      </p>
      <h2 class="verdict {@verdict.name}" tabindex="-1" autofocus>{title(@verdict)}</h2>
      <p class="finding">{finding(@verdict)}</p>
    </header>
    <dl class="figures">
      <div><dt>"Crates"</dt><dd>"{figure(game.week.crates())} of {game.quota}"</dd></div>
      <div><dt>"Morale"</dt><dd>{signed(game.week.morale())}</dd></div>
      <div>
        <dt>"Answered"</dt><dd>"{@outcomes.count(it => it.fate != :fell)} of {@outcomes.size}"</dd>
      </div>
      <div><dt>"Caught in clashes"</dt><dd>"{@outcomes.count(it => it.is_in_clash)}"</dd></div>
    </dl>
    <div class="group-photo"><Staff/></div>
    <div class="again">
      if game.week.number.checked_add(1) is some(next) {
        <button class="brass" on.click={start_week(next, event)}>"Start week {next}"</button>
      }
      <button class="link" on.click={start_week(game.week.number, event)}>
        "Try this week again"
      </button>
    </div>
    <WeekChoice/>
    <LinkHint/>
    <h3>"Everything you decided, or didn’t"</h3>
    <Ledger/>
  </article>
}

fn start_week(number: Int, click: PointerEvent) {
  if not slips.is_slip(click) { game.start_week(number) }
}

table title(verdict: Verdict) -> Str {
  :legend    => "A legend"
  :kept_on   => "Kept on"
  :feared    => "Staff walk out"
  :loved     => "Loved, but broke"
  :dismissed => "Dismissed"
}

fn finding(verdict: Verdict) -> Text {
  match verdict {
    :legend => "The vans are full and the staff are whistling. A praline is to be named after you."
    :kept_on => "The chocolate got made, and people still say good morning. With {legend_margin} crates to spare and morale at {legend_margin}, you’d be a legend."
    :feared =>
      "You made the quota. The staff have marked the occasion by leaving, and taking the ladder."
    :loved => "You missed the quota, but everyone has signed your leaving card, some of them twice."
    :dismissed => "Too little chocolate and too many grudges. The board put your case in a box with some others, and the answer was no."
  }
}
