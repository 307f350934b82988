// The picture of a flock at a fence. A sheep leaps across when its `has_jumped` turns true.
import icons { Icon }
import ../../share/fence { Pasture }
import ../../share/sheep { Sheep }
import ./sheep_art { SheepArt }

pub type Tone = plain | quiet | good | bad

// A sheep in the picture, and what its speech bubble says.
pub data Figure {
  sheep: Sheep,
  says: Text = "",
  tone: Tone = :plain,
  has_jumped: Bool = false,
  has_dozed: Bool = false,
}

pub view Meadow(figures: [Figure], pasture: Pasture? = none, my_id: Str = "") {
  live columns = if figures.size <= 4 { 2 } else { 3 }
  live rows = max(2, figures.size.ceil_div(@columns))

  <div
    class="meadow"
    id="scene"
    class.roomy={@columns == 2}
    class.sleepy={figures.any(figure => figure.has_dozed)}
    style.--rows="{@rows}"
  >
    <Sky/>
    <div class="ground">
      if pasture is some(posted) {
        <Side name="near" clover={posted.near}/>
        <Side name="far" clover={posted.far}/>
      }
      <FenceArt/>
      <ul aria-label="The flock">
        for i, figure in figures key figure.sheep.id {
          (left, top) = spot(i, @columns, @rows, figure.has_jumped)
          <li class="figure" class.over={figure.has_jumped} style.left="{left}%" style.top="{top}%">
            if not figure.says.is_empty() {
              <span class="bubble is-{figure.tone.name}">{figure.says}</span>
            }
            <SheepArt color={figure.sheep.color}/>
            <span class="tag" class.mine={figure.sheep.id == my_id}>{figure.sheep.name}</span>
            if figure.has_dozed { <span class="dozed">"Dozed"</span> }
          </li>
        }
      </ul>
    </div>
  </div>
}

// Where a sheep stands, in percent of the ground. Every other row is shifted, to look less drilled.
fn spot(index: Int, columns: Int, rows: Int, has_jumped: Bool) -> (Int, Int) {
  (row, column) = (index / columns, index % columns)
  edge = (if has_jumped { 55 } else { 1 }) + 2 * (row % 2)
  (edge + 21 * (2 * column + 1) / columns, 50 * (2 * row + 1) / rows)
}

// One side's sign, and a sprig for each clover.
view Side(name: Literal, clover: Int) {
  <div class="patch {name}">
    <p class="sign">
      <strong><Icon name={icons.clover}/>"{clover}"</strong>
      <span class="sr-only">" clover on the "</span>
      <small>"{name} side"</small>
    </p>
    for i in 0..clover {
      // These steps share no factor with the ranges, so the sprigs look scattered.
      <i
        class="sprig"
        style.left="{4 + (i * 34 + clover) % 89}%"
        style.top="{8 + (i * i * 7 + i * 23) % 83}%"
      ></i>
    }
  </div>
}

view Sky() {
  <svg class="sky" viewBox="0 0 800 100" preserveAspectRatio="xMidYMax slice" aria-hidden="true">
    <circle class="sun" cx="400" cy="30" r="18"/>
    <path class="cloud" d="M50 42h70M70 32h28M275 34h56M293 25h20M690 38h66M712 28h26"/>
    <path class="far-hill" d="M0 72Q110 38 250 68T520 64T800 56V100H0Z"/>
    <path class="near-hill" d="M0 88Q200 62 400 82T800 78V101H0Z"/>
  </svg>
}

view FenceArt() {
  <svg class="fence" viewBox="0 0 100 300" preserveAspectRatio="none" aria-hidden="true">
    <path d="M88 62L10 298" stroke="#0002" stroke-width="9" stroke-linecap="round"/>
    for i in 0..5 {
      <rect x={80 - 19 * i} y={58 * i + 2} width="10" height="64" rx="3" fill="#8f5e2c"/>
    }
    <g stroke-linecap="round">
      <path d="M89 0L5 256M89 26L5 282" stroke="#6f4720" stroke-width="6.5"/>
      <path d="M89 0L5 256M89 26L5 282" stroke="#ecc98f" stroke-width="4"/>
    </g>
  </svg>
}
