// Everyone at the factory, looking as they feel.
import ../game
import ../rules/worker { Worker }
import ./change { Change }
import ./portrait { Portrait }

pub view Staff() {
  <ul class="staff" aria-label="The staff’s moods">
    for worker in Worker.all {
      mood = game.mood_of(worker)
      <li>
        <Portrait worker={worker} mood={mood}/>
        <span>"{worker.first_name} "</span>
        <Change amount={mood}/>
      </li>
    }
  </ul>
}
