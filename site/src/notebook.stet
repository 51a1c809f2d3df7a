// The notebook, which opens over any screen.
import icons { Icon }
import widgets/dialog
import ./chart { ChartSoFar }
import ./game { Answer }
import ./logbook { Logbook }
import ./replay { Replay }
import ./session

pub view Notebook(on.close) {
  <dialog.Dialog class="notebook" aria-label="Notebook" on.close={on.close()}>
    <header>
      <h2>"Notebook"</h2>
      <button class="ghost" autofocus on.click={on.close()}><Icon name={icons.x}/>"Close"</button>
    </header>
    <div class="pages">
      <section class="this-game">
        <h3>"This game"</h3>
        if session.current is some(played) and played.stage() != :over {
          <ThisGame answers={played.left_behind()}/>
        } else {
          <p class="blank">"No game is in play."</p>
        }
      </section>
    </div>
  </dialog.Dialog>
}

// Finding the pattern is the game, so this has no curve, trend or verdict.
view ThisGame(answers: [Answer]) {
  live outcomes = answers.map(answer => Replay(answer).outcome())

  if answers.is_empty() {
    <p class="blank">"No towers yet. Each one is written down here when you leave it."</p>
  } else {
    <div class="so-far">
      <Logbook outcomes={@outcomes} label="Your towers so far"/>
      <ChartSoFar answers={answers}/>
    </div>
  }
}
