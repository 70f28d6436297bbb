// Dragging a request from the belt to a box. It keeps its place on the belt until it's let go, so
// it can still fall off while it's held.
import page
import extra/sortable/dragging
import ./cursor
import ./game
import ./rules/shift { BoxId, box_count }

var lifted: Int? = none
var box_below: BoxId? = none

live drag = dragging.drag<Int>(
  on.lift: lift(value),
  on.follow: aim(),
  on.drop: let_go(),
  on.cancel: @lifted = none,
)

pub live held: Int? = if @lifted is some(ticket)
    and game.riding.has(ticket)
    and not game.is_paused {
  ticket
} else {
  none
}

pub live pointer = @drag.pointer

// The box that would take the request if it were let go now.
pub live target: BoxId? = if @held is not none
    and @box_below is some(box)
    and game.day.shift.has_room(box) {
  box
} else {
  none
}

pub fn grab(ticket: Int, event: PointerEvent) {
  if game.phase == :working { @drag.begin(ticket, event.handle, on_handle: true) }
}

pub fn cancel() {
  @drag.stop()
  @lifted = none
}

fn lift(ticket: Int) {
  @lifted = ticket
  cursor.choose(ticket)
  aim()
}

fn aim() {
  tip = page.Rect { x: @pointer.x, y: @pointer.y, width: 1.0, height: 1.0 }
  @box_below = none
  for box in 0..box_count {
    if page.rect("#box-{box + 1}") is some(area) and area.overlaps(tip) { @box_below = box }
  }
}

fn let_go() {
  if @target is some(box) { game.pack_chosen(box) }
  @lifted = none
}
