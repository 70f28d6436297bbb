// The page's address, which is a link to the week that's on the screen.
import router
import ./game
import ./rules/week { is_choosable }

pub live is_link = is_choosable(game.week.number)

task keep_current {
  // Back can bring up an older address without loading the page, if a fragment was typed after it.
  restart on game.week.number, router.url

  if @is_link { router.replace("/?week={game.week.number}") } else { router.replace("/") }
}
