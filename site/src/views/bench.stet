// The manager's bench, with the day's boxes on it.
import browser
import icons { Icon }
import page
import widgets/floating
import widgets/tooltips
import ../game
import ../hand
import ../rules/reaction { Company }
import ../rules/shift { BoxId, box_count, box_size }
import ../rules/stamp { Reason }
import ../words/phrases { capitalized, listed }
import ./chocolate { Chocolate, ReasonChip, ResourceChip }
import ./marks { Marks }
import ./stamping { Lid, Stamps }

pub view Bench() {
  <section class="bench" aria-label="Your boxes">
    for box in 0..box_count {
      <article
        class="box"
        class.targeted={hand.target == box}
        id="box-{box + 1}"
        aria-label="Box {box + 1}"
        tabindex="-1"
      >
        if game.day.shift.stamps[box] is some(given) {
          <Lid box={box} given={given}/>
        } else {
          <OpenBox box={box}/>
        }
      </article>
    }
  </section>

  // During a drag, a tooltip would hide the box's forecast and keep Escape for itself.
  if hand.held is none { <tooltips.Tooltips popup_class="tip"/> }
}

view OpenBox(box: BoxId) {
  var reason: Reason? = none

  <PackButton box={box}/>
  <Tray box={box} reason={@reason}/>
  <Stamps box={box} reason={edit @reason}/>
}

// Its empty part does what the Pack button does.
view Tray(box: BoxId, reason: Reason?) {
  // This is settled as a press begins. By its click, a wording has gone, and a press that has slid
  // off a request looks like one on the tray.
  var is_press_to_pack = false
  live packed = game.day.shift.tickets_at(:boxed(box))

  // allow(a11y): the keyboard has the Pack button.
  <ul
    class="tray"
    on.pointerdown={@is_press_to_pack = not is_on_request(event) and page.rect(".wording") is none}
    on.click={if @is_press_to_pack and not is_on_request(event) { game.pack_chosen(box) }}
  >
    for ticket in @packed { <Cell ticket={ticket} box={box} reason={reason}/> }
    for gap in @packed.size..box_size { <li class="gap" aria-hidden="true"></li> }
  </ul>
}

fn is_on_request(event: PointerEvent) -> Bool {
  browser.event_of(event.handle) is some(press) and is_within(press, ".cell")
}

fn is_within(event: Event, selector: Str) -> Bool {
  event.target?.as<Element>()?.closest(selector) is not none
}

view PackButton(box: BoxId) {
  live offended = stirred(box, :offended)
  live inspired = stirred(box, :inspired)
  live has_room = game.day.shift.has_room(box)
  live topic = game.chosen.map(ticket => game.day.requests[ticket].topic)

  <button
    class="plain pack"
    aria-label="Pack into box {box + 1}"
    aria-describedby="forecast-{box + 1}"
    disabled={game.chosen is none or not @has_room}
    on.click={game.pack_chosen(box)}
  >
    <span class="numeral">"{box + 1}"</span>
    <span class="forecast" id="forecast-{box + 1}">
      if not @has_room {
        <b>"Full"</b>
      } else if @topic is some(topic) {
        <b>"Pack " <span class="topic">{topic}</span></b>
        if not @offended.is_empty() { <small class="bad">"Offends {@offended}. "</small> }
        if not @inspired.is_empty() { <small class="good">"Inspires {@inspired}."</small> }
      } else {
        <b>"Nothing to pack"</b>
      }
    </span>
  </button>
}

fn stirred(box: BoxId, feeling: Company) -> Text {
  ticket = game.chosen else return ""
  listed(game.day.stirred_by(ticket, box, feeling).map(worker => "{worker.first_name}"))
}

// Its pro or its con lights up if that's the `reason` that the manager has in mind.
view Cell(ticket: Int, box: BoxId, reason: Reason?) {
  var is_tapped = false
  live request = game.day.requests[ticket]
  live company = game.day.company(ticket, box)
  live is_contested = game.day.is_contested(ticket)
  live can_unpack = game.day.shift.can_unpack(ticket)

  // allow(a11y): the keyboard gets the same words from the tooltip.
  <li
    class="cell"
    class.on-appeal={@request.is_appeal}
    id="cell-{ticket}"
    tabindex="0"
    data-tip={if @is_tapped { none } else { some(@request.ask) }}
    data-tip-side="top"
    on.click={@is_tapped = true}
  >
    <span class="nest">
      <Chocolate request={@request}/>
      if @request.needs is some(resource) {
        <ResourceChip resource={resource} is_taken={@is_contested}/>
      }
    </span>
    <span class="label">
      <b>{capitalized(@request.topic)}</b>
      <span class="sender {@company.name}">
        {@request.sender.first_name}
        if @company != :unmoved { " is {@company.name}" }
      </span>
      <span class="side" class.lit={reason == @request.merit}>
        "Pro " <ReasonChip reason={@request.merit}/>
      </span>
      <span class="side" class.lit={reason == @request.snag}>
        "Con " <ReasonChip reason={@request.snag}/>
      </span>
    </span>
    <Marks request={@request}/>
    if @can_unpack {
      <button
        class="plain put-back"
        aria-label="Put back {@request.topic}"
        data-tip="Put it back on the belt"
        on.click={game.unpack(ticket)}
      >
        <Icon name={icons.undo_2}/>
      </button>
    }
    if @is_tapped {
      <Wording ticket={ticket} on.dismiss={@is_tapped = false}/>
    }
  </li>
}

// A tooltip hides at a press, so a finger gets the wording here. It takes a tap that lands on it,
// which would otherwise press the button beneath.
view Wording(ticket: Int, on.dismiss) {
  task dismiss_at_press_elsewhere {
    // A tray has to see that a wording was showing, so a press there waits to reach the window.
    window.on_pointerdown(press => if not is_within(press, "#cell-{ticket}") { on.dismiss() })
    await Window.wait_for_press_outside("#cell-{ticket}, .tray")
    await on.dismiss()
  }

  <floating.Panel
    id="wording-{ticket}"
    anchor={:element("#cell-{ticket}")}
    placement={floating.Placement { side: :top, align: :center, gap: 0 }}
    popup_class="wording"
  >
    <p role="presentation" on.click={on.dismiss()}>{game.day.requests[ticket].ask}</p>
  </floating.Panel>
}
