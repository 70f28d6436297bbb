// The bar along the top, with the week's standing.
import icons { Icon }
import ../game
import ../rules/week { Weekday }
import ../saving
import ../words/phrases { figure, signed }

pub view TopBar() {
  live crates = game.week.crates()
  live morale = game.week.morale()

  <header class="top-bar" class.at-work={game.phase == :working}>
    <h1>"One Answer " <i>"per"</i> " Box"</h1>
    <ol class="days" aria-label="Week {game.week.number}">
      for weekday in Weekday.all {
        <li
          class.past={Int(weekday) < Int(game.weekday)}
          aria-current={if weekday == game.weekday { "date" } else { "false" }}
        >
          {weekday.label[..3]}
        </li>
      }
    </ol>
    <p class="standing" class.short={@crates < game.quota}>
      "Crates " <b>{figure(@crates)}</b> " of {game.quota}"
      <span class="meter">
        <span style.width="{(100 * @crates / game.quota).clamp(0, 100)}%"></span>
      </span>
    </p>
    <p class="standing" class.short={@morale < 0}>"Morale " <b>{signed(@morale)}</b></p>
    <div class="tools">
      <button
        class="plain"
        aria-label="Sound"
        aria-pressed={not saving.is_muted}
        on.click={saving.toggle_sound()}
      >
        <Icon name={if saving.is_muted { icons.volume_x } else { icons.volume_2 }}/>
      </button>
      <button class="plain" on.click={game.pause()}>
        if game.is_belt_running {
          <Icon name={icons.pause}/> "Pause"
        } else {
          <Icon name={icons.book_open}/> "Rules"
        }
      </button>
    </div>
  </header>
}
