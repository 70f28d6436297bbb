// The factory's newsletter, which reports how the day went.
import ../game
import ../rules/day { Outcome }
import ../rules/shift { BoxId, box_count }
import ../slips
import ../words/edition { Edition, appellants, byline, might_have_been, spirits_note }
import ../words/phrases { capitalized }
import ../words/remarks
import ./change { Change }
import ./chocolate { Chocolate }
import ./portrait { Portrait }
import ./stamping { Imprint }

pub view Newsletter() {
  live paper = edition.of(game.day)
  live appeals = game.week.next_day()?.appeals() else []

  <article class="newsletter">
    <header>
      <h2 tabindex="-1" autofocus>"The Daily Wrapper"</h2>
      <p class="dateline">
        <span>"{game.weekday.label} evening, week {game.week.number}"</span>
        <span>"All the news that fits in a box"</span>
        <span>"Price: one nougat"</span>
      </p>
    </header>
    <FrontPage paper={@paper}/>
    if not @appeals.is_empty() {
      <p class="tomorrow"><b>"Stop press. "</b>"{appellants(@appeals)} will appeal tomorrow."</p>
    }
    <div class="pages">
      <Results paper={@paper}/>
      <Gossip/>
    </div>
    <footer>
      <button
        class="brass"
        on.click={
          slips.watch_button(event)
          game.turn_page()
        }
      >
        if game.week.weekday() is some(next) { "On to {next.label}" } else { "Face the board" }
      </button>
    </footer>
  </article>
}

view FrontPage(paper: Edition) {
  <div class="front">
    <div class="photo" aria-hidden="true">
      for outcome in paper.pictured() key outcome.ticket {
        <span>
          <Portrait
            worker={outcome.request.sender}
            mood={if outcome.crates() > 0 { 4 } else { -4 }}
          />
          <Chocolate request={outcome.request}/>
        </span>
      }
      if paper.pictured().is_empty() { <i>"The scene today"</i> }
    </div>
    <h3 class="headline">{paper.headline()}</h3>
    <dl class="totals">
      <div><dt>"Crates today"</dt><dd><Change amount={game.day.crates()}/></dd></div>
      <div><dt>"Morale today"</dt><dd><Change amount={game.day.mood()}/></dd></div>
    </dl>
  </div>
}

view Results(paper: Edition) {
  <section class="results">
    <h3>"What happened" <small>"Crates"</small></h3>
    for clash in paper.clashes key clash.resource {
      <div class="item clash">
        <p>
          <b>"Clash over the {clash.resource.label}. "</b>
          {clash.story()}
          <SpiritsNote outcomes={clash.parties}/>
        </p>
        <Change amount={clash.crates()}/>
      </div>
    }
    for outcome in paper.happened key outcome.ticket {
      <div class="item story">
        <Chocolate request={outcome.request}/>
        <p>
          <b class="kicker">{capitalized(outcome.request.topic)}</b>
          {outcome.request.story} <SpiritsNote outcomes={[outcome]}/> <small>
            {byline(outcome)}
          </small>
        </p>
        <Change amount={outcome.crates()}/>
      </div>
    }
    if paper.pictured().is_empty() {
      <p class="item">"Nothing at all. The day passed off peacefully."</p>
    }
    if not paper.shelved.is_empty() { <h3>"What didn’t"</h3> }
    for outcome in paper.shelved key outcome.ticket {
      <p class="item shelved">
        <span>
          <b>{capitalized(outcome.request.topic)}</b>
          " {might_have_been(game.day, outcome)}"
          <SpiritsNote outcomes={[outcome]}/>
          <small>{byline(outcome)}</small>
        </span>
      </p>
    }
  </section>
}

view SpiritsNote(outcomes: List<Outcome>) {
  if spirits_note(outcomes) is some(note) { " " <i class="spirits-note">{note}</i> }
}

view Gossip() {
  live ignored = game.day.outcomes_at(:floor)

  <section class="gossip">
    <h3>"Overheard in the canteen" <small>"Morale"</small></h3>
    for box in 0..box_count { <BoxMates box={box}/> }
    if not @ignored.is_empty() { <h4>"Off the end of the belt"</h4> }
    for outcome in @ignored key outcome.ticket { <Quote outcome={outcome}/> }
  </section>
}

view BoxMates(box: BoxId) {
  given = game.day.shift.stamps[box] else return

  <div class="box-heading"><h4>"Box {box + 1}"</h4><Imprint given={given}/></div>
  for outcome in game.day.outcomes_at(:boxed(box)) key outcome.ticket { <Quote outcome={outcome}/> }
}

view Quote(outcome: Outcome) {
  live aside = remarks.about_company(game.day, outcome)

  <div class="item quote">
    <Portrait worker={outcome.request.sender} mood={outcome.mood()}/>
    <p>
      <q>
        {remarks.about_answer(outcome)} if @aside is some(aside) { " {aside}" }
      </q>
      <small>
        "{outcome.request.sender.first_name}, {outcome.request.sender.job}: {remarks.feelings(outcome)}"
      </small>
    </p>
    <Change amount={outcome.mood()}/>
  </div>
}
