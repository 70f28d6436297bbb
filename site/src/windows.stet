// Keeps a belt running in only one of the browser's windows. A save can't do that, since a belt may
// go for seconds without one, and storage may be full.
import browser
import ./game

// A channel doesn't hear its own messages.
var channel = BroadcastChannel("belt")

pub fn pause_others() { @channel.post_message("set going") }

task give_way {
  @channel.on_message(_ => if game.is_belt_running { game.pause() })
}
