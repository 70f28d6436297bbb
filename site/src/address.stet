// The page's address, which is a link to the week that's on the screen.
import browser
import router
import ./game
import ./rules/week { is_choosable }
import ./saving

pub live is_link = is_choosable(game.week.number)

// An address that the game wrote itself is no link. Otherwise a reload would start a judged week
// again, and a tab that had slept would put its old week in place of a newer one.
task follow_link {
  entry = router.query("week") else return
  if saving.has_week and has_come_back() { return }
  game.follow_link(entry)
}

task keep_current {
  // Back can bring up an older address without loading the page, if a fragment was typed after it.
  restart on game.week.number, router.url

  if @is_link { router.replace("/?week={game.week.number}") } else { router.replace("/") }
}

fn has_come_back() -> Bool {
  load = window.performance.get_entries_by_type("navigation").first() else return false
  load.as<PerformanceNavigationTiming>()?.type is some(:reload | :back_forward)
}
