// The page's address: following the link that opened it, and keeping it a link to the week that's
// on the screen.
import browser
import router
import ./game
import ./rules/week { is_choosable, read_choice }
import ./saving

pub live is_link = is_choosable(game.week.number)

pub type Unfollowed = not_a_week | must_wait(number: Int)

// What was wrong with the link that opened the page, for as long as a line should say so.
pub var unfollowed: Unfollowed? = none

// An address that the game wrote itself is no link. Otherwise a reload would start a judged week
// again, and a tab that had slept would put its old week in place of a newer one.
task follow_link {
  entry = router.query("week") else return
  if saving.has_week and has_come_back() { return }
  @unfollowed = try_to_open(entry)

  // Starting over leaves the line, since it tells the player to do that and then try again.
  await until game.has_moved_on or game.is_belt_moving
  @unfollowed = none
}

fn try_to_open(entry: Str) -> Unfollowed? {
  number = read_choice(entry) else return :not_a_week
  if game.start_linked_week(number) or number == game.week.number { return none }
  :must_wait(number)
}

task keep_current {
  // Back can bring up an older address without loading the page, if a fragment was typed after it.
  restart on game.week.number, router.url

  if @is_link { router.replace("/?week={game.week.number}") } else { router.replace("/") }
}

fn has_come_back() -> Bool {
  load = window.performance.get_entries_by_type("navigation").first() else return false
  load.as<PerformanceNavigationTiming>()?.type is some(:reload | :back_forward)
}
