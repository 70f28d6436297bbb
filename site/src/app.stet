import ./game
import ./views/belt { Belt }
import ./views/bench { Bench }
import ./views/briefing { Briefing }

view Page() {
  <main class="light">
    <Belt/>
    if game.phase == :briefing { <Briefing/> } else { <Bench/> }
  </main>
}
