import ./game
import ./views/belt { Belt }
import ./views/bench { Bench }
import ./views/briefing { Briefing }
import ./views/newsletter { Newsletter }
import ./views/review { Review }
import ./views/top_bar { TopBar }

view Page() {
  <main class="light">
    <TopBar/>
    match game.phase {
      :briefing | :working => {
        <Belt/>
        if game.phase == :briefing { <Briefing/> } else { <Bench/> }
      }
      :newsletter => <Newsletter/>
      :review => <Review/>
    }
  </main>
}
