// The matches that a person has finished.
import fields
import locale
import extra/data_table
import ../../src/matches { PastMatch }
import ./words

data PastRow { code: Text, title: Text, created: Moment, winners: Text, place: Text, points: Int }

PastRow is fields.Fields

pub view PastMatches(past: List<PastMatch>) {
  live rows = past.map(game => PastRow {
    code: game.code,
    title: game.title,
    created: game.created,
    winners: words.names(game.winners),
    place: "{game.place} of {game.sheep_count}",
    points: game.points,
  })

  live columns = [
    data_table.column("title", "Match"),
    data_table.column("created", "Hosted"),
    data_table.column("winners", "Won by"),
    data_table.column("place", "Your place"),
    data_table.column("points", "Your points"),
  ]
  live table = data_table.table(@rows, row => row.code, @columns)

  <div class="card stack past">
    <h2>"Finished"</h2>
    <data_table.Table table={@table} label="Finished matches">
      view cell(row, field) {
        match field {
          "title" => <a class="row-link" href="/matches/{row.code}">{row.title}</a>
          "created" => if locale.local_date(row.created) is some(day) { {locale.date(day)} }
          else => "{@table.cell_text(row, field)}"
        }
      }
    </data_table.Table>
    if @table.page_count > 1 { <data_table.Footer table={@table}/> }
  </div>
}
