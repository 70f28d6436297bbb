// Choosing a box's answer, and the lid that it's stamped on.
import icons { Icon }
import ../game
import ../rules/day { Outcome }
import ../rules/shift { BoxId }
import ../rules/stamp { Answer, Reason, Stamp }
import ../words/phrases { first_names, listed }
import ../words/remarks
import ./change { Change }
import ./chocolate { reason_icon }
import ./portrait { Portrait }

pub view Stamps(box: BoxId, edit reason: Reason?) {
  live is_empty = not game.day.shift.needs_stamp(box)
  live clashes = listed(game.day.clashes_if_approved(box).map(resource => "the {resource.label}"))

  if not @is_empty and @reason is some(reason) { <AppealForecast box={box} reason={reason}/> }
  <div class="reasons" role="group" aria-label="Reason for box {box + 1}">
    for choice in Reason.all {
      <button
        class="plain reason-{choice.name}"
        aria-pressed={@reason == choice}
        disabled={@is_empty}
        on.click={@reason = choice}
      >
        <Icon name={reason_icon(choice)}/>{choice.label}
      </button>
    }
  </div>
  <div class="stamps">
    for answer in Answer.all {
      <button
        class="plain rubber {answer.name}"
        disabled={@is_empty or @reason is none}
        on.click={game.seal(box, Stamp { answer, reason: @reason else return })}
      >
        <b>{answer.name.upper_ascii()}</b>
        <span>
          if @reason is some(reason) {
            " {Stamp { answer, reason }.wording()}"
          } else {
            " Pick a reason"
          }
          if answer == :yes and not @clashes.is_empty() {
            <strong class="clash">" Clash: {@clashes}"</strong>
          }
        </span>
      </button>
    }
  </div>
}

view AppealForecast(box: BoxId, reason: Reason) {
  appellants = game.appellants_if_refused(box, reason) else return
  names = first_names(appellants)

  <p class="appellants" class.nobody={appellants.is_empty()} role="status">
    "{if appellants.is_empty() { "Nobody" } else { names }} would appeal a NO"
  </p>
}

// The mark that a stamp leaves.
pub view Imprint(given: Stamp) {
  <p class="imprint {given.answer.name}">
    <b>{given.answer.name.upper_ascii()}</b>" {given.wording()}"
  </p>
}

pub view Lid(box: BoxId, given: Stamp) {
  live outcomes = game.day.outcomes_at(:boxed(box))

  <div class="lid">
    <Imprint given={given}/>
    <ul>
      for outcome in @outcomes key outcome.ticket { <Reply outcome={outcome}/> }
    </ul>
  </div>
}

view Reply(outcome: Outcome) {
  live remark = remarks.foremost(game.day, outcome)

  <li class="reply">
    <Portrait worker={outcome.request.sender} mood={outcome.mood()}/>
    <span class="words">
      <span class="feelings">
        <b>{outcome.request.sender.first_name}</b>" {remarks.feelings(outcome)}"
      </span>
      <q>{@remark}</q>
    </span>
    <Change amount={outcome.mood()}/>
  </li>
}
