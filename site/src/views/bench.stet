// The manager's bench, with the day's boxes on it.
import icons { Icon }
import widgets/floating
import widgets/tooltips
import ../cursor
import ../game
import ../hand
import ../rules/reaction { Company }
import ../rules/shift { BoxId, box_count, box_size }
import ../rules/stamp { Reason }
import ../taps
import ../words/phrases { capitalized, first_names }
import ./chocolate { Chocolate, ReasonChip, ResourceChip }
import ./marks { Marks }
import ./stamping { Lid, Stamps }

pub view Bench() {
  <section class="bench" aria-label="Your boxes">
    for box in 0..box_count {
      <article
        class="box"
        class.targeted={hand.target == box}
        id="box-{box + 1}"
        aria-label="Box {box + 1}"
        tabindex="-1"
      >
        if game.day.shift.stamps[box] is some(given) {
          <Lid box={box} given={given}/>
        } else {
          <OpenBox box={box}/>
        }
      </article>
    }
  </section>

  // During a drag, a tooltip would hide the box's forecast and keep Escape for itself.
  if hand.held is none { <tooltips.Tooltips popup_class="tip"/> }
}

view OpenBox(box: BoxId) {
  var reason: Reason? = none

  <PackButton box={box}/>
  <Tray box={box} reason={@reason}/>
  <Stamps box={box} reason={edit @reason}/>
}

view Tray(box: BoxId, reason: Reason?) {
  live packed = game.day.shift.tickets_at(:boxed(box))

  // allow(a11y): the keyboard has the Pack button.
  <ul class="tray" on.click={taps.click_tray(box, event)}>
    for ticket in @packed { <Cell ticket={ticket} box={box} reason={reason}/> }
    for gap in @packed.size..box_size { <li class="gap" aria-hidden="true"></li> }
  </ul>
}

view PackButton(box: BoxId) {
  live offended = stirred(box, :offended)
  live inspired = stirred(box, :inspired)
  live has_room = game.day.shift.has_room(box)
  live topic = cursor.chosen.map(ticket => game.day.requests[ticket].topic)

  <button
    class="plain pack"
    aria-label="Pack into box {box + 1}"
    aria-describedby="forecast-{box + 1}"
    disabled={cursor.chosen is none or not @has_room}
    on.click={game.pack_chosen(box)}
  >
    <span class="numeral">"{box + 1}"</span>
    <span class="forecast" id="forecast-{box + 1}">
      if not @has_room {
        <b>"Full"</b>
      } else if @topic is some(topic) {
        <b>"Pack " <span class="topic">{topic}</span></b>
        if not @offended.is_empty() { <small class="bad">"Offends {@offended}. "</small> }
        if not @inspired.is_empty() { <small class="good">"Inspires {@inspired}."</small> }
      } else {
        <b>"Nothing to pack"</b>
      }
    </span>
  </button>
}

fn stirred(box: BoxId, feeling: Company) -> Text {
  ticket = cursor.chosen else return ""
  first_names(game.day.stirred_by(ticket, box, feeling))
}

// Its pro or its con lights up if that's the `reason` that the manager has in mind.
view Cell(ticket: Int, box: BoxId, reason: Reason?) {
  live request = game.day.requests[ticket]
  live company = game.day.company(ticket, box)
  live is_contested = game.day.is_contested(ticket)
  live shows_wording = taps.wording_ticket == ticket
  live can_unpack = game.day.shift.can_unpack(ticket)

  // allow(a11y): the keyboard gets the same words from the tooltip.
  <li
    class="cell"
    class.on-appeal={@request.is_appeal}
    id="cell-{ticket}"
    tabindex="0"
    data-tip={if @shows_wording { none } else { some(@request.ask) }}
    data-tip-side="top"
    on.click={taps.click_request(ticket, box)}
  >
    <span class="nest">
      <Chocolate request={@request}/>
      if @request.needs is some(resource) {
        <ResourceChip resource={resource} is_taken={@is_contested}/>
      }
    </span>
    <span class="label">
      <b>{capitalized(@request.topic)}</b>
      <span class="sender {@company.name}">
        {@request.sender.first_name}
        if @company != :unmoved { " is {@company.name}" }
      </span>
      <span class="side" class.lit={reason == @request.merit}>
        "Pro " <ReasonChip reason={@request.merit}/>
      </span>
      <span class="side" class.lit={reason == @request.snag}>
        "Con " <ReasonChip reason={@request.snag}/>
      </span>
    </span>
    <Marks request={@request}/>
    if @can_unpack {
      <button
        class="plain put-back"
        aria-label="Put back {@request.topic}"
        data-tip="Put it back on the belt"
        on.click={game.unpack(ticket)}
      >
        <Icon name={icons.undo_2}/>
      </button>
    }
    if @shows_wording { <Wording ticket={ticket}/> }
  </li>
}

// A tooltip hides at a press, so a finger gets the wording here. It takes a tap that lands on it,
// which would otherwise press the button beneath.
view Wording(ticket: Int) {
  <floating.Panel
    id="wording-{ticket}"
    anchor={:element("#cell-{ticket}")}
    placement={floating.Placement { side: :top, align: :center, gap: 0 }}
    popup_class="wording"
  >
    <p role="presentation" on.click={taps.put_wording_away()}>{game.day.requests[ticket].ask}</p>
  </floating.Panel>
}
