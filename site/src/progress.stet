// A row of ten small towers, each of which fills up with the points that it earned.
import ./game { Game }
import ./score { outcomes_of, total_of }
import ./tower { tower_count }

pub view Progress(game: Game) {
  live outcomes = outcomes_of(game.left_behind())

  <ol class="progress" aria-label="Your towers">
    for index in 0..tower_count {
      if @outcomes.get(index)?.points is some(earned) {
        label = "Tower {index + 1}: {earned.with_noun("point", "points")}"
        <li tabindex="0" aria-label={label} data-tip={label}>
          <div style.height="{earned}%"></div>
        </li>
      } else {
        <li aria-label="Tower {index + 1}" class.current={index == game.at}></li>
      }
    }
  </ol>
  <p class="score">{total_of(@outcomes).with_noun("point", "points")}</p>
}
