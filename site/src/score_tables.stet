// The tables of points: for the match so far, and for one fence.
import fields
import extra/data_table
import ../../share/fence { Fence }
import ../../share/standings { SentHome, Standing }
import ./sheep_art { SheepLabel }
import ./words

data StandingRow { id: Text, place: Int, name: Text, color: Int, total: Int }

StandingRow is fields.Fields

// With `by_fence`, it has a column for each fence too.
pub view Standings(
  title: Str,
  standings: List<Standing>,
  sent_home: List<SentHome>,
  by_fence: Bool = false,
) {
  live rows = standings.map(it => StandingRow {
    id: it.sheep.id,
    place: it.place,
    name: it.sheep.name,
    color: it.sheep.color,
    total: it.total,
  })

  live fence_count = if by_fence { standings.first()?.points.size else 0 } else { 0 }
  live columns = standing_columns(@fence_count)
  live table = data_table.table(@rows, row => row.id, @columns)

  <div class="card stack standings">
    <h2>{title}</h2>
    <data_table.Table table={@table} label={title} cards={false} class="compact">
      view cell(row, field) {
        if field == "name" {
          <SheepLabel name={row.name} color={row.color}/>
          if sent_home.first_where(it => it.sheep.id == row.id) is some(gone) {
            <small class="muted sent-home">"Sent home at fence {gone.fence_number}"</small>
          }
        } else if field.to_int() is some(index) {
          if standings.first_where(it => it.sheep.id == row.id)?.points.get(index) is some(points) {
            <span class="muted">{words.gain(points)}</span>
          }
        } else {
          {@table.cell_text(row, field)}
        }
      }
    </data_table.Table>
  </div>
}

// A fence's column is named by its position in a Standing's points.
fn standing_columns(fence_count: Int) -> List<data_table.Column> {
  var columns: List<data_table.Column> = [
    data_table.column("place", "#", sortable: false),
    data_table.column("name", "Sheep", sortable: false),
    data_table.column("total", "Points", sortable: false, numeric: true, cell_class: "total"),
  ]
  for i in 0..fence_count {
    columns.push(
      data_table.column("{i}", "Fence {i + 1}", sortable: false, numeric: true, has_data: false)
    )
  }

  columns
}

data PickRow { id: Text, name: Text, color: Int, choice: Text, points: Text }

PickRow is fields.Fields

pub view Picks(played: Fence) {
  live rows = played.outcome().fates.map(fate => PickRow {
    id: fate.sheep.id,
    name: fate.sheep.name,
    color: fate.sheep.color,
    choice: words.choice(fate.waits_for, played.picks.size),
    points: words.gain(fate.points),
  })

  live columns = [
    data_table.column("name", "Sheep", sortable: false),
    data_table.column("choice", "Chose", sortable: false),
    data_table.column("points", "Points", sortable: false, numeric: true),
  ]
  live table = data_table.table(@rows, row => row.id, @columns)

  <div class="card stack picks">
    <h2>"At this fence"</h2>
    <data_table.Table table={@table} label="At this fence" cards={false} class="compact">
      view cell(row, field) {
        if field == "name" {
          <SheepLabel name={row.name} color={row.color}/>
          if played.dozers().any(sheep => sheep.id == row.id) {
            <small class="muted dozed">"Dozed"</small>
          }
        } else {
          {@table.cell_text(row, field)}
        }
      }
    </data_table.Table>
  </div>
}
