// The memo that lies on the bench before each day's belt starts.
import ../game

pub view Briefing() {
  <section class="memo" aria-label="Memo">
    <h2>"Welcome to Pemberton’s Chocolates. You’re the manager."</h2>
    <button class="brass" autofocus on.click={game.start_belt()}>"Start the belt"</button>
  </section>
}
