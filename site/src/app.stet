import widgets/dialog
import ./address
import ./game
import ./keys
import ./rules/play
import ./saving
import ./slips
import ./views/belt { Belt }
import ./views/bench { Bench }
import ./views/briefing { Briefing }
import ./views/handbook { Handbook }
import ./views/link_notes { UnfollowedLink }
import ./views/newsletter { Newsletter }
import ./views/review { Review }
import ./views/top_bar { TopBar }

// A game is made only from what's saved, and is thrown away only by way of a question. Otherwise a
// handler could get round all of a Play's claims by putting another in its place.
claim never uses play.Play.new except [game.session, game.catch_up]
claim never uses play.Play.start_over except [game.start_over]
claim before game.start_over() { dialog.confirm returned true }

// Nothing writes to the browser's storage but these, so nothing else can erase a week.
claim never uses Storage.set except [saving.save, saving.set_pace, saving.toggle_sound]

// Each screen is read from the top, wherever the last one was left or the focus has landed.
task scroll_to_top {
  restart on game.phase, game.week.number

  await next_draw()
  Window.scroll_to("top")
}

view Page() {
  <main
    id="top"
    class="light"
    on.keydown={keys.press(event)}
    on.pointerdown={slips.begin_press(event)}
  >
    <TopBar/>
    <UnfollowedLink at={:under_top_bar}/>
    match game.phase {
      :briefing | :working => {
        <Belt/>
        if game.phase == :briefing { <Briefing key={game.week.number}/> } else { <Bench/> }
      }
      :newsletter => <Newsletter/>
      :review => <Review/>
    }
    if game.is_paused { <Handbook/> }
    <dialog.ConfirmDialog/>
  </main>
}
