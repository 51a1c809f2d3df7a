// The page's frame, and which screen goes with each stage of the game.
import ./game { Game }
import ./report { Report }
import ./session
import ./storm { Storm }
import ./tuning { Tuning }
import ./welcome { Welcome }

view Page() {
  <div class="app dark">
    <header>
      <h1>"Match the Tower’s Sway"</h1>
    </header>
    <main>
      if session.current is some(played) { <Playing game={played}/> } else { <Welcome/> }
    </main>
  </div>
}

view Playing(game: Game) {
  match game.stage() {
    :open(tower) => <Tuning
      key={tower}
      tower={tower}
      index={game.at}
      on.lock={session.lock(game.at, value)}
    />
    :locked(answer) => <Storm
      key={answer}
      answer={answer}
      index={game.at}
      on.leave={session.leave(game.at)}
    />
    :over => <Report answers={game.answers()} on.again={session.start()}/>
  }
}
