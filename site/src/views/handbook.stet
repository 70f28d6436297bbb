// The rules in full. The belt stands still while they're open.
import widgets/dialog
import widgets/shortcuts
import ../game
import ../keys
import ../rules/day { clash_crates, clash_mood, ignored_appeal_mood, ignored_mood }
import ../rules/reaction { Company, Fit, answer_mood }
import ../rules/request { Spirits }
import ../rules/week { fed_up_mood }
import ../slips
import ../words/phrases { figure }
import ./briefing { Paces }
import ./change { Change }
import ./link_notes { UnfollowedLink }

pub view Handbook() {
  <dialog.Dialog
    class="handbook"
    aria-label="The manager’s handbook"
    on.close={game.resume()}
    on.click={slips.watch_point(event)}
    on.keydown={keys.press_while_paused(event)}
  >
    <header>
      <h2>"The manager’s handbook"</h2>
      <button class="brass" autofocus on.click={game.resume()}>"Back to work"</button>
    </header>
    <UnfollowedLink at={:handbook}/>
    <div class="chapters">
      <Moods/>
      <Tomorrow/>
      <section>
        <h3>"Crates"</h3>
        <p>
          "A request that goes ahead makes or loses crates. You find out how many in the newsletter."
        </p>
        <p>
          "If two go ahead on one day and need the same thing, they " <b>"clash"</b>
          ". Any good they’d have done is lost, any harm isn’t, and each costs {-clash_crates} crates more."
        </p>
        <h3>"The belt"</h3>
        <p>
          "You can put a request back until its paper cup goes over the end, or its box is stamped."
        </p>
        <p>
          "A tag says what its sender does if it falls. Anyone who starts a day at {figure(fed_up_mood)} or lower goes ahead."
        </p>
        <h3>"Week {game.week.number}"</h3>
        <p>
          "Your week is saved as you play. "
          <button class="link" on.click={await ask_to_start_over()}>"Start the week over"</button>
        </p>
      </section>
      <section>
        <h3>"Keys"</h3>
        <shortcuts.Sheet commands={keys.commands}/>
        <h3>"Belt speed"</h3>
        <Paces/>
      </section>
    </div>
  </dialog.Dialog>
}

fn ask_to_start_over() {
  is_sure = await dialog.confirm(
    "Go back to Monday?",
    detail: "This week’s results will be lost.",
    accept: "Start over",
    is_destructive: true,
  )
  if is_sure { game.start_over() }
}

view Moods() {
  <section>
    <h3>"Morale"</h3>
    <ul class="tariff">
      <Line amount={answer_mood(:yes)}>"A yes"</Line>
      <Line amount={answer_mood(:no)}>"A no"</Line>
      <Line amount={Fit.apt.mood}>
        <b>"Good reason: "</b>"yes for their pro, or no for their con"
      </Line>
      <Line amount={Fit.beside_the_point.mood}>
        <b>"Irrelevant reason: "</b>"neither their pro nor their con"
      </Line>
      <Line amount={Fit.backwards.mood}>
        <b>"Backwards reason: "</b>"yes for their con, or no for their pro"
      </Line>
      <Line amount={Company.offended.mood}>
        <b>"Offended: "</b>"a chore or a grand plan, boxed with a whim"
      </Line>
      <Line amount={Company.inspired.mood}>
        <b>"Inspired: "</b>"boxed with a grand plan, and not offended"
      </Line>
      <Line amount={ignored_mood}>"Falling off the belt"</Line>
      <Line amount={clash_mood}>"Being in a clash"</Line>
    </ul>
  </section>
}

view Tomorrow() {
  <section>
    <h3>"Appeals"</h3>
    <p>
      "A request that’s refused on Monday to Thursday, for any reason but its con, comes back next day as an appeal. It rides first, in place of any new request from its sender, and never comes back again."
    </p>
    <ul class="tariff">
      <Line amount={Fit.beside_the_point.mood_on_appeal}>"An irrelevant reason, on appeal"</Line>
      <Line amount={Fit.backwards.mood_on_appeal}>"A backwards reason, on appeal"</Line>
      <Line amount={ignored_appeal_mood}>"An appeal falling off. It always goes ahead"</Line>
    </ul>
    <h3>"Spirits"</h3>
    <p>
      "Someone who was inspired yesterday sends a request that’s worth {Spirits.good.crates} crates more, and someone who was offended, {-Spirits.bad.crates} fewer. It lasts one day, goes for appeals too, and is marked on the tag."
    </p>
  </section>
}

view Line(amount: Int, children: view()) {
  <li><span>children()</span><Change amount={amount}/></li>
}
