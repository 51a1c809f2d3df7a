// The notebook's list of finished games.
import fields
import icons { Icon }
import extra/data_table
import ./history { History }
import ./intuition
import ./score { first_highest, outcomes_of, total_of }

pub data Line { number: Int, points: Int, verdict: Text, is_highest: Bool }
pub Line is fields.Fields

// The newest is first.
pub fn lines_of(past: History) -> List<Line> {
  games = past.numbered()
  totals = games.map(kept => total_of(outcomes_of(kept.game.answers())))
  highest = first_highest(totals)
  List
    .filled_by(games.size, i => Line {
      number: games[i].number,
      points: totals[i],
      verdict: intuition.judge(games[i].game.answers()).title(),
      is_highest: highest == i,
    })
    .reversed()
}

pub view PastGames(lines: List<Line>, on.choose: Int) {
  live columns = [
    data_table.column("number", "Game", sortable: false),
    data_table.column("points", "Points", sortable: false, numeric: true),
    data_table.column("verdict", "Verdict", sortable: false),
  ]
  live table = data_table.table(lines, line => "{line.number}", @columns)

  <div class="past-list">
    <data_table.Table table={@table} label="Past games" cards={false}>
      view cell(line, field) {
        match field {
          "number" => <button
            id="game-{line.number}"
            class="link row-link"
            on.click={on.choose(line.number)}
          >
            "Game {line.number}"
          </button>
          "points" => {
            if line.is_highest {
              <span class="badge primary"><Icon name={icons.star}/>"Highest"</span>
              " "
            }
            "{line.points}"
          }
          else => "{line.verdict}"
        }
      }
    </data_table.Table>
  </div>
}
