// What someone sees when they open a friend's link.
import widgets/dialog
import ./address
import ./game_store
import ./session
import ./tower { invent_skyline }
import ./tried_store
import ./welcome { Introduction }

fn is_playing(seed: Int) -> Bool { game_store.unfinished?.towers == invent_skyline(seed) }

pub action ask_to_accept() {
  skip if running

  :towers(seed) = address.received() else return
  if game_store.unfinished is some(seen) {
    is_sure = await dialog.confirm(
      "Give up your game?",
      detail: "You’ll lose the towers that you’ve played, and start on your friend’s.",
      accept: "Yes, give it up",
      decline: "Keep my game",
      is_destructive: true,
    )
    if not is_sure { return }

    // Another tab may have tried these towers meanwhile, and then there's nothing to give it up
    // for.
    session.catch_up()
    if not tried_store.has(seed) { session.abandon(seen) }
  }

  session.accept(seed)

  // If another tab's game was in the way, the invitation stays, and now tells of that one.
  if is_playing(seed) { address.drop_link() }
}

pub view Invitation(seed: Int) {
  live is_spent = tried_store.has(seed) and not is_playing(seed)
  live title = if @is_spent {
    "These towers have already been played in this browser."
  } else {
    "A friend sent you these towers."
  }

  <Introduction title={@title}>
    if is_playing(seed) {
      <button class="step" autofocus on.click={address.drop_link()}>"Keep playing"</button>
      <small>"You’ve already started on them."</small>
    } else if @is_spent {
      if game_store.unfinished is none {
        <button class="step" autofocus on.click={session.start()}>"Play ten new towers"</button>
      } else {
        <button class="step" autofocus on.click={address.drop_link()}>"Back to my game"</button>
      }
      <small>"Each tower gets one try. A second player needs a private window."</small>
    } else if game_store.unfinished is some(played) {
      <button class="step" autofocus on.click={ask_to_accept()}>"Start"</button>
      <button class="back" on.click={address.drop_link()}>"Back to my game"</button>
      <small>"You’re on tower {played.at + 1} of another game."</small>
    } else {
      <button class="step" autofocus on.click={ask_to_accept()}>"Start"</button>
      <small>"The same ten towers, in the same storms"</small>
    }
  </Introduction>
}
