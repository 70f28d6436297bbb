// The keyboard's shortcuts.
import widgets/shortcuts { Command }
import ./clock
import ./cursor
import ./game
import ./hand
import ./rules/shift { BoxId }

pub type Action = pack(BoxId) | behind | ahead | hurry | cancel_drag | pause

// As a constant, this list would have to be proved well spelled before app.stet's claims could be.
pub live commands: List<Command<Action>> = [
  Command { id: :pack(0), label: "Pack into box 1", keys: "1" },
  Command { id: :pack(1), label: "Pack into box 2", keys: "2" },
  Command { id: :pack(2), label: "Pack into box 3", keys: "3" },
  Command { id: :behind, label: "Choose the request behind", keys: "left" },
  Command { id: :ahead, label: "Choose the request ahead", keys: "right" },
  Command { id: :hurry, label: "Hurry the belt along", keys: "h" },
  Command { id: :cancel_drag, label: "Cancel a drag", keys: "escape" },
  Command { id: :pause, label: "Pause, or carry on", keys: "p" },
]

var listener = shortcuts.Listener()

pub fn press(event: KeyEvent) {
  // A key that's held down would otherwise sweep the whole belt into a box, or onto the floor.
  if game.phase != :working or game.is_paused or event.repeat { return }

  match @listener.press(event, @commands) else return {
    :pack(box) => game.pack_chosen(box)
    :behind => cursor.choose_behind()
    :ahead => cursor.choose_ahead()
    :hurry => clock.hurry()
    :cancel_drag => hand.cancel()
    :pause => game.pause()
  }
}

// The other keys are left to the handbook, which scrolls and closes by them.
pub fn press_while_paused(event: KeyEvent) {
  pausing = @commands.filter(command => command.id == :pause)
  if not event.repeat and @listener.press(event, pausing) is not none { game.resume() }
}
