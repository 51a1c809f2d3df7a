// A table of the towers that have been played.
import fields
import extra/data_table
import ./replay { Outcome }
import ./timing { Cable, from_tenths, meters_text, seconds_text }

data Entry {
  number: Int,
  title: Text,
  period: Int,
  cable: Cable,
  best: Cable,
  cut: Int,
  points: Int,
}

Entry is fields.Fields

fn entry_of(number: Int, outcome: Outcome) -> Entry {
  tower = outcome.answer.tower
  Entry {
    number,
    title: tower.design.title,
    period: tower.period,
    cable: outcome.answer.cable,
    best: tower.best_cable(),
    cut: outcome.cut,
    points: outcome.points,
  }
}

pub view Logbook(outcomes: [Outcome], label: Str) {
  live entries = List.filled_by(outcomes.size, i => entry_of(i + 1, outcomes[i]))
  live columns = [
    data_table.column("number", "#"),
    data_table.column("title", "Tower"),
    data_table.column("period", "Sway", numeric: true),
    data_table.column("cable", "Yours", numeric: true),
    data_table.column("best", "Best", numeric: true),
    data_table.column("cut", "Sway cut", numeric: true),
    data_table.column("points", "Points", numeric: true),
  ]
  live table = data_table.table(@entries, entry => "{entry.number}", @columns)

  <section class="logbook">
    <data_table.Table table={@table} label={label} cards={false}>
      view cell(entry, field) {
        match field {
          "period" => "{seconds_text(from_tenths(entry.period))}"
          "cable" => "{meters_text(entry.cable)}"
          "best" => "{meters_text(entry.best)}"
          "cut" => "{entry.cut}%"
          else => "{@table.cell_text(entry, field)}"
        }
      }
    </data_table.Table>
  </section>
}
