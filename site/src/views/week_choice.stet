// Going to a week by its number, so that friends can play the same one.
import ../game
import ../rules/week { last_choosable, read_choice }

pub view WeekChoice() {
  // This is text, so that every wrong entry gets the line below and not the browser's own message.
  var entry = ""
  var is_refused = false

  fn open_week() {
    choice = read_choice(@entry)
    @is_refused = choice is none
    game.start_week(choice else return)
    @entry = ""
  }

  <form class="week-choice" on.submit={open_week()}>
    <label>
      "Go to week"
      <input inputmode="numeric" autocomplete="off" aria-invalid={@is_refused} value={edit @entry}/>
    </label>
    <button class="plain">"Open"</button>
    if @is_refused {
      <p role="alert">"Enter a whole number from 1 to {last_choosable}."</p>
    }
  </form>
}
