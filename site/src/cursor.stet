// Which of the requests on the belt is the chosen one.
import ./game
import ./hand

// The ticket that was last chosen, which may have left the belt since.
var position = 0

// The request that the boxes forecast, and the only one that can be packed. If it falls, the one
// behind it is chosen.
pub live chosen: Int? = if hand.held is some(ticket) {
  ticket
} else if game.riding.first_where(ticket => ticket >= @position) is some(ticket) {
  ticket
} else {
  game.riding.first()
}

// A choice that's made during a drag is dropped, and not kept for when the drag is canceled.
pub fn choose(ticket: Int) { @position = hand.held else ticket }

pub fn choose_behind() {
  current = @chosen else return
  choose(game.riding.first_where(ticket => ticket > current) else current)
}

pub fn choose_ahead() {
  current = @chosen else return
  choose(game.riding.last_where(ticket => ticket < current) else current)
}

// Settles on a request that's already in sight, or the choice would jump when the next one appears.
pub fn move_past(packed: Int) {
  @position = game.riding.first_where(ticket => ticket > packed) else (game.riding.first() else 0)
}

pub fn reset() { @position = 0 }
