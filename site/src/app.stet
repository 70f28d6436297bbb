import widgets/dialog
import ./game
import ./keys
import ./rules/play
import ./views/belt { Belt }
import ./views/bench { Bench }
import ./views/briefing { Briefing }
import ./views/handbook { Handbook }
import ./views/newsletter { Newsletter }
import ./views/review { Review }
import ./views/top_bar { TopBar }

// A game is made only as the page opens, and is thrown away only by way of a question. Otherwise a
// handler could get round all of a Play's claims by putting another in its place.
claim never uses play.Play.new except [game.session]
claim never uses play.Play.start_over except [game.start_over]
claim before game.start_over() { dialog.confirm returned true }

// Each screen is read from the top, wherever the last one was left or the focus has landed.
task scroll_to_top {
  restart on game.phase

  await next_draw()
  Window.scroll_to("top")
}

view Page() {
  <main id="top" class="light" on.keydown={keys.press(event)}>
    <TopBar/>
    match game.phase {
      :briefing | :working => {
        <Belt/>
        if game.phase == :briefing { <Briefing/> } else { <Bench/> }
      }
      :newsletter => <Newsletter/>
      :review => <Review/>
    }
    if game.is_paused { <Handbook/> }
    <dialog.ConfirmDialog/>
  </main>
}
