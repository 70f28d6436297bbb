// Everyone at the factory, looking as they feel.
import ../game
import ../rules/worker { Worker }
import ../words/phrases { signed }
import ./portrait { Portrait }

pub view Staff() {
  <ul class="staff" aria-label="The staff’s moods">
    for worker in Worker.all {
      mood = game.mood_of(worker)
      <li>
        <Portrait worker={worker} mood={mood}/>
        <span>"{worker.first_name} "</span>
        <b class.gain={mood > 0} class.loss={mood < 0}>{signed(mood)}</b>
      </li>
    }
  </ul>
}
