// The page's frame, and which screen goes with each stage of the game.
import icons { Icon }
import widgets/dialog
import widgets/toasts
import widgets/tooltips
import ./address
import ./broken_link { BrokenLink }
import ./challenge { BrowserCopier, Challenge, Copier }
import ./chart { ChartSoFar }
import ./game { Game }
import ./game_store
import ./history { History }
import ./intuition
import ./invitation { Invitation }
import ./logbook { Logbook }
import ./motion
import ./notebook { Notebook }
import ./presses { PressGuard }
import ./progress { Progress }
import ./replay { Replay }
import ./report { Report }
import ./session
import ./shared_room
import ./storm { Storm }
import ./timing
import ./tuning { Tuning }
import ./welcome { Welcome }

with Copier = BrowserCopier {}

// A game in play is thrown away only if the player has agreed to it. The only way to save one is
// `session.make`, whose moves never land on a game that the player didn't see.
claim before session.make(move) {
  if move is :abandon(_) { dialog.confirm returned true }
}

claim never uses Storage.set except [session.make, shared_room.write_beside_game]
claim never uses shared_room.write_beside_game except [session.catch_up, session.forget]

// Past games are only forgotten if the player has agreed to it.
claim before session.forget(_) { dialog.confirm returned true }
claim never uses History.forget except [session.forget]

// Only the game's own screens make moves, so nothing in the notebook does.
claim never uses session.make except [
  Welcome,
  Invitation,
  Playing,
  ask_to_start_over,
  invitation.ask_to_accept,
]

// Each game's towers are drawn by lot, since the player has seen the answers to the last game's.
claim before session.make(move) {
  if move is :start(seed) {
    any Random.below(choices) returned drawn { drawn == seed and choices >= 1_000_000_000 }
  }
}

// The one exception is a game on the towers of the link that's in the address.
claim before session.make(move) {
  if move is :accept(sent) {
    any address.received() returned found { found == :towers(sent) }
  }
}

// Nothing can be tried out first. A storm is only run for an Answer, and a cable is only locked in
// the saved game, so no screen can get an Answer from a copy.
claim never uses motion.ride_out except [Replay.new, Replay.outcome]
claim never uses Game.lock except [session.make]

// The best cable, and any cable's timing, are only worked out by the screens that follow a lock,
// and in scoring, judging, listing or plotting Answers.
claim never uses timing.best_cable except [
  Storm,
  Report,
  Replay.outcome,
  Logbook,
  ChartSoFar,
  intuition.judge,
]

claim never uses timing.meters_for except [Storm, Report, Replay.new, Replay.outcome]
claim never uses timing.seconds_for except [Storm, Report]

action ask_to_start_over(seen: Game) {
  skip if running

  is_sure = await dialog.confirm(
    "Start over?",
    detail: "You’ll lose the towers that you’ve played.",
    accept: "Yes, start over",
    decline: "Keep playing",
    is_destructive: true,
  )
  if is_sure { session.abandon(seen) }
}

view Page() {
  var is_notebook_open = false

  <div class="app dark">
    <header>
      <h1>"Match the Tower’s Sway"</h1>
      <button class="ghost open-notebook" on.click={@is_notebook_open = true}>
        <Icon name={icons.notebook_pen}/>"Notebook"
      </button>
      if address.received() is not :towers(_) and game_store.current is some(played) {
        <Progress game={played}/>
        <button
          class="ghost icon"
          aria-label="Start over"
          data-tip="Start over"
          on.click={ask_to_start_over(played)}
        >
          <Icon name={icons.rotate_ccw}/>
        </button>
      }
    </header>
    <main>
      if address.received() == :broken { <BrokenLink/> }
      if address.received() is :towers(seed) {
        <Invitation seed={seed}/>
      } else if game_store.current is some(played) {
        <Playing game={played} is_paused={@is_notebook_open}/>
      } else {
        <Welcome/>
      }
    </main>
    if @is_notebook_open { <Notebook on.close={@is_notebook_open = false}/> }
    <PressGuard/>
    <dialog.ConfirmDialog/>
    <toasts.ToastList/>
    <tooltips.Tooltips/>
  </div>
}

view Playing(game: Game, is_paused: Bool) {
  match game.stage() {
    :open(tower) => <Tuning
      key={tower}
      tower={tower}
      index={game.at}
      is_paused={is_paused}
      on.lock={session.lock(game, value)}
    />
    :locked(answer) => <Storm
      key={answer}
      answer={answer}
      index={game.at}
      is_paused={is_paused}
      on.leave={session.leave(game)}
    />
    :over => <Report answers={game.answers()}>
      <Challenge key={game} game={game}/>
      <footer>
        <button class="step" on.click={session.start()}>"Play ten new towers"</button>
      </footer>
    </Report>
  }
}
