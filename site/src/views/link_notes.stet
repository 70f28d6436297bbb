// What the page says about links.
import ../address
import ../game
import ../rules/week { last_choosable }

pub view LinkHint() {
  if address.is_link {
    <p class="link-hint">"This page’s address is a link to this week."</p>
  }
}

// Why the link that opened the page didn't open a week.
pub view UnfollowedLink() {
  reason = game.unfollowed else return

  <p class="unfollowed" role="alert">
    match reason {
      :not_a_week => "That link isn’t to a week. Weeks go from 1 to {last_choosable}."
      :must_wait(number) => {
        if game.phase == :briefing and game.weekday == :monday {
          "That link is to week {number}. To play it in place of this one, enter it beside “Go to week”."
        } else {
          "That link is to week {number}. Finish week {game.week.number} or start it over, and then follow the link again."
        }
      }
    }
  </p>
}
