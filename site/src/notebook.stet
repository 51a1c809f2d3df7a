// The notebook, which opens over any screen.
import icons { Icon }
import widgets/dialog
import ./challenge { Challenge }
import ./chart { ChartSoFar }
import ./game { Answer }
import ./game_store
import ./history { PastGame }
import ./logbook { Logbook }
import ./past_games { PastGames }
import ./past_store
import ./report { Report }
import ./score { outcomes_of }
import ./session

// Scoring twenty games takes a moment, so this is kept from one opening to the next.
live lines = past_games.lines_of(past_store.history)

action ask_to_forget() {
  skip if running

  // A finished game that there was no room for is forgotten along with the rest.
  var seen = copy past_store.history.games
  if game_store.current is some(played) and past_store.history.is_missing(played) {
    seen.push(played)
  }

  is_sure = await dialog.confirm(
    "Forget past games?",
    detail: "They can’t be brought back. Your current game stays as it is.",
    accept: "Yes, forget them",
    decline: "Keep them",
    is_destructive: true,
  )
  if is_sure { session.forget(seen) }
}

pub view Notebook(on.close) {
  var chosen: PastGame? = none

  live games = past_store.history.numbered()

  // Another tab may drop or forget the game that's being looked at.
  live shown = @games.first_where(kept => @chosen == kept)

  // This tab may not have heard of another's games.
  task refresh { session.catch_up() }

  fn go_back(from: Int) {
    @chosen = none
    Window.focus("game-{from}")
  }

  <dialog.Dialog class="notebook" aria-label="Notebook" on.close={on.close()}>
    <header>
      if @shown is some(kept) {
        <button class="ghost" on.click={go_back(kept.number)}>
          <Icon name={icons.arrow_left}/>"Back"
        </button>
        <h2>"Game {kept.number}"</h2>
      } else {
        <h2>"Notebook"</h2>
      }
      <button class="ghost" autofocus on.click={on.close()}><Icon name={icons.x}/>"Close"</button>
    </header>
    <div class="pages">
      if @shown is some(kept) {
        // An older version of the page may have started a past game's towers again.
        if game_store.unfinished?.towers == kept.game.towers {
          <p class="blank" tabindex="-1" autofocus>
            "You’re playing these towers now, so their answers are held back."
          </p>
        } else {
          <Report answers={kept.game.answers()} id_prefix="past-">
            <Challenge game={kept.game}/>
          </Report>
        }
      } else {
        <section class="this-game">
          <h3>"This game"</h3>
          if game_store.unfinished is some(played) {
            <ThisGame answers={played.left_behind()}/>
          } else {
            <p class="blank">"No game is in play."</p>
          }
        </section>
        <section class="past-games" tabindex="-1">
          <h3>"Past games"</h3>
          if past_store.is_left_out {
            <p class="alert warning">
              "There was no room here for the game that you’ve just finished."
            </p>
          }
          if @lines.is_empty() {
            <p class="blank">"No past games yet. Each game that you finish is kept here."</p>
          } else {
            <PastGames
              lines={@lines}
              on.choose={@chosen = @games.first_where(kept => kept.number == value)}
            />
            <button class="forget" on.click={ask_to_forget()}>"Forget past games"</button>
          }
        </section>
      }
    </div>
  </dialog.Dialog>
}

// Finding the pattern is the game, so this has no curve, trend or verdict.
view ThisGame(answers: [Answer]) {
  live outcomes = outcomes_of(answers)

  if answers.is_empty() {
    <p class="blank">"No towers yet. Each one is written down here when you leave it."</p>
  } else {
    <div class="so-far">
      <Logbook outcomes={@outcomes} label="Your towers so far"/>
      <ChartSoFar answers={answers}/>
    </div>
  }
}
