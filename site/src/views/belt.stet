// The factory floor: the belt, what's riding on it, and what has fallen off.
import icons { Icon }
import ../clock
import ../cursor
import ../game
import ../hand
import ../rules/shift { belt_length }
import ./chocolate { Chocolate, Tag }
import ./link_notes { UnfollowedLink }
import ./scenery

// A chocolate rocks for this many steps before it falls, as a warning.
const teetering_steps = 700

pub view Belt() {
  <section class="factory" aria-label="The belt">
    <scenery.Wall/>
    <div class="lane" style.--belt-length="{belt_length}">
      for ticket in game.riding { <Rider ticket={ticket}/> }
      for ticket in 0..game.day.requests.size {
        if game.day.shift.can_unpack(ticket) {
          <span class="cup" style.--progress="{game.day.shift.progress(ticket)}"></span>
        }
      }
      <div class="track"><scenery.Conveyor travel={game.day.shift.travel}/></div>
    </div>
    // A narrow screen has no room for tags on the belt, so it shows the chosen one's above it.
    if cursor.chosen is some(ticket) { <div class="close-up"><RequestTag ticket={ticket}/></div> }
    <div class="boss"><scenery.Manager strain={game.riding.size}/></div>
    <Floor/>
    if game.phase == :working and not game.is_belt_running { <ClosingTime/> }
    <UnfollowedLink at={:factory_floor}/>
  </section>
  if hand.held is some(ticket) {
    <div class="in-hand" style.left="{hand.pointer.x}px" style.top="{hand.pointer.y}px">
      <Chocolate request={game.day.requests[ticket]}/>
    </div>
  }
}

view Rider(ticket: Int) {
  live progress = game.day.shift.progress(ticket)

  <button
    class="plain rider"
    class.teetering={@progress > belt_length - teetering_steps}
    style.--progress="{@progress}"
    aria-pressed={cursor.chosen == ticket}
    disabled={game.phase != :working}
    class.lifted={hand.held == ticket}
    on.click={cursor.choose(ticket)}
    on.pointerdown={hand.grab(ticket, event)}
  >
    <RequestTag ticket={ticket}/>
    <span class="sweet"><Chocolate request={game.day.requests[ticket]}/></span>
  </button>
}

view RequestTag(ticket: Int) {
  live request = game.day.requests[ticket]
  live acts_alone = game.day.acts_alone(@request)
  live is_contested = game.day.is_contested(ticket)

  <Tag
    request={@request}
    mood={game.mood_of(@request.sender)}
    acts_alone={@acts_alone}
    is_contested={@is_contested}
  />
}

view Floor() {
  live fallen = game.day.shift.tickets_at(:floor)

  <div class="floor">
    <button class="plain hurry" disabled={not game.is_belt_running} on.click={clock.hurry()}>
      "Hurry" <Icon name={icons.fast_forward}/>
    </button>
    <p class="queue">
      if game.still_to_come > 0 { "{game.still_to_come} more to come" } else { "No more today" }
    </p>
    <p class="mutter" role="status">
      if @fallen.last() is some(ticket) {
        request = game.day.requests[ticket]
        deed = if game.day.is_approved(ticket) { "goes ahead with" } else { "gives up on" }
        <span key={ticket}>"Unanswered, {request.sender.first_name} {deed} {request.topic}."</span>
      }
    </p>
    for i, ticket in @fallen key ticket {
      <span
        class="fallen"
        style.--row="{i / 4}"
        style.--column="{i % 4}"
        style.--tilt="{ticket * 67 % 90 - 45}deg"
      >
        <Chocolate request={game.day.requests[ticket]}/>
      </span>
    }
  </div>
}

view ClosingTime() {
  <div class="closing" role="status">
    if game.day.shift.is_over() {
      <p>"That’s {game.weekday.label} done."</p>
      <button class="brass" autofocus on.click={game.open_newsletter()}>
        "Read the newsletter"
      </button>
    } else {
      <p>"The belt has stopped."</p>
      "Give each packed box a reason and a stamp. There’s no hurry now."
    }
  </div>
}
