// The memo that lies on the bench before each day's belt starts.
import ../game
import ../rules/shift { box_count, box_size }
import ../rules/week { Pace, Weekday }
import ../saving
import ../slips
import ../words/edition { appellants }
import ../words/phrases { first_names }
import ./link_notes { LinkHint }
import ./staff { Staff }
import ./week_choice { WeekChoice }

pub view Briefing() {
  <section class="memo" aria-label="Memo">
    <div class="message">
      <p class="letterhead">"Pemberton’s Chocolates · Memo · Week {game.week.number}"</p>
      <h2>{greeting(game.weekday)}</h2>
      if saving.owes_apology {
        <p class="apology" role="status">
          "Sorry: your saved game couldn’t be used from this day on, so it’s played again from here."
        </p>
      }
      if game.weekday == :monday { <Induction/> } else { <Update/> }
    </div>
    <div class="orders">
      <p><b>"{game.day.requests.size} requests."</b><b>"{box_count} boxes of {box_size}."</b></p>
      <p class="goal">"By Friday, make {game.quota} crates and keep morale at 0 or better."</p>
      <Paces/>
      <button class="brass" autofocus on.click={if not slips.is_slip(event) { game.start_belt() }}>
        "Start the belt"
      </button>
      if game.weekday == :monday { <WeekChoice/> }
    </div>
  </section>
}

pub view Paces() {
  <div class="paces" role="group" aria-label="Belt speed">
    for pace in Pace.all {
      <button class="plain" aria-pressed={saving.pace == pace} on.click={saving.set_pace(pace)}>
        {pace.label}
      </button>
    }
  </div>
}

view Induction() {
  <ol class="steps">
    <li>
      <b>"Pack"</b>
      "Drag a request to a box, or click one and then the other. Some ideas make crates of chocolate, and some are disasters. Use your head."
    </li>
    <li>
      <b>"Stamp"</b>
      "A box gets one answer and one reason. People like a yes for their request’s pro, or a no for its con."
    </li>
    <li>
      <b>"Face the press"</b>
      "Whatever falls off is decided by its sender. Box mates compare notes. It’s all in tonight’s newsletter."
    </li>
  </ol>
  <p class="postscript">
    "P.S. We own one vat, one van, one oven, one ladder and one yard. Do not promise any of them twice."
  </p>
  <LinkHint/>
}

view Update() {
  live fed_up = first_names(game.day.fed_up)
  live appeals = appellants(game.day.appeals())

  <p class="advice">{advice(game.weekday)}</p>
  if not @appeals.is_empty() {
    <p class="appeals">"Back on appeal, and first on the belt: {@appeals}."</p>
  }
  <Staff/>
  if not @fed_up.is_empty() {
    <p class="postscript">"Fed up, and will go ahead if ignored: {@fed_up}."</p>
  }
}

table greeting(weekday: Weekday) -> Str {
  :monday    => "Congratulations. You’re the new manager."
  :tuesday   => "Word has got round that you answer things."
  :wednesday => "Otto has oiled the belt."
  :thursday  => "We’ve installed a second suggestion slot."
  :friday    => "The board meets tonight."
}

table advice(weekday: Weekday) -> Str {
  :tuesday   => "Mind the company. A grand plan inspires its box mates, but a whim offends anyone with a serious request."
  :wednesday => "A request that goes ahead unanswered still takes its vat or its van, and can clash with one that you approved."
  :thursday  => "Short of room? A good idea from someone who’ll do it anyway needs no box. It costs only a little goodwill."
  else       => "There are more requests today than places to put them. Choose what to drop."
}
