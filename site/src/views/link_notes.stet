// What the page says about links.
import ../address
import ../game
import ../rules/week { last_choosable }

pub view LinkHint() {
  if address.is_link {
    <p class="link-hint">"This page’s address is a link to this week."</p>
  }
}

pub type Spot = under_top_bar | factory_floor | handbook

// The handbook covers the page, and a line under the top bar would take room from the boxes.
live spot: Spot? = if game.is_paused {
  :handbook
} else if game.phase != :working {
  :under_top_bar
} else if not game.is_belt_running {
  :factory_floor
} else {
  none
}

// Why the link that opened the page didn't open a week. Each Spot has one of these, and only the
// one that's `at` the right spot shows.
pub view UnfollowedLink(at: Spot) {
  if @spot != at { return }

  reason = address.unfollowed else return

  <p class="unfollowed" role="alert">
    match reason {
      :not_a_week => "That link isn’t to a week. Weeks go from 1 to {last_choosable}."
      :must_wait(number) => {
        if game.phase == :briefing and game.weekday == :monday {
          "That link is to week {number}. To play it in place of this one, enter it beside “Go to week”."
        } else {
          "That link is to week {number}. Finish week {game.week.number} or start it over, and then follow the link again."
        }
      }
    }
  </p>
}
