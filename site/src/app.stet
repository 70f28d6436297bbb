import widgets/dialog
import ./game
import ./keys
import ./views/belt { Belt }
import ./views/bench { Bench }
import ./views/briefing { Briefing }
import ./views/handbook { Handbook }
import ./views/newsletter { Newsletter }
import ./views/review { Review }
import ./views/top_bar { TopBar }

// Each screen is read from the top, wherever the last one was left or the focus has landed.
task scroll_to_top {
  restart on game.phase

  await next_draw()
  Window.scroll_to("top")
}

view Page() {
  <main id="top" class="light" on.keydown={keys.press(event)}>
    <TopBar/>
    match game.phase {
      :briefing | :working => {
        <Belt/>
        if game.phase == :briefing { <Briefing/> } else { <Bench/> }
      }
      :newsletter => <Newsletter/>
      :review => <Review/>
    }
    if game.is_paused { <Handbook/> }
    <dialog.ConfirmDialog/>
  </main>
}
