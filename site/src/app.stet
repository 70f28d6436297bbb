import ./game
import ./views/belt { Belt }
import ./views/briefing { Briefing }

view Page() {
  <main class="light">
    <Belt/>
    if game.phase == :briefing { <Briefing/> }
  </main>
}
