import widgets/dialog
import ./game
import ./keys
import ./views/belt { Belt }
import ./views/bench { Bench }
import ./views/briefing { Briefing }
import ./views/handbook { Handbook }
import ./views/newsletter { Newsletter }
import ./views/review { Review }
import ./views/top_bar { TopBar }

view Page() {
  <main class="light" on.keydown={keys.press(event)}>
    <TopBar/>
    match game.phase {
      :briefing | :working => {
        <Belt/>
        if game.phase == :briefing { <Briefing/> } else { <Bench/> }
      }
      :newsletter => <Newsletter/>
      :review => <Review/>
    }
    if game.is_paused { <Handbook/> }
    <dialog.ConfirmDialog/>
  </main>
}
