// What each side would pay, for each number of sheep that might jump.
import fields
import extra/data_table
import ../../share/fence { Pasture, share }

data Payoff { jumpers: Int, near: Text, far: Text }

Payoff is fields.Fields

pub view Payoffs(pasture: Pasture, flock_size: Size) {
  live rows = List.filled_by(flock_size + 1, jumpers => Payoff {
    jumpers,
    near: portion(pasture.near, flock_size - jumpers),
    far: portion(pasture.far, jumpers),
  })

  live columns = [
    data_table.column("jumpers", "If this many jump", sortable: false),
    data_table.column("near", "Near", sortable: false, numeric: true),
    data_table.column("far", "Far", sortable: false, numeric: true),
  ]
  live table = data_table.table(@rows, row => "{row.jumpers}", @columns)

  <div class="card stack payoffs">
    <h2>"Clover for each sheep"</h2>
    <data_table.Table table={@table} label="Clover for each sheep" cards={false} class="compact"/>
  </div>
}

fn portion(clover: Size, sheep_count: Size) -> Text {
  if sheep_count == 0 { "–" } else { "{share(clover, sheep_count).per_sheep}" }
}
