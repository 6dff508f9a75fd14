// Draws the people through whom a sight has been passed down, as a constellation.
import extra/zoomable { Zoomable }
import ../../share/sky { furthest_teacher }
import ../../src/lineage { Link }
import ./chart { Chart, Star }
import ./isolated_text { Isolated }

const column_width = 180.0
const row_height = 64.0
const top_margin = 72.0
const label_width = column_width - 6.0
const label_height = 36.0

fn x_of(star: Star) -> F64 { (F64(star.steps) + 0.5) * column_width }
fn y_of(star: Star) -> F64 { top_margin + star.row * row_height }

pub view Drawing(sight_name: Str, links: List<Link>) {
  live chart = Chart(links)
  live own_line = @chart.own_line()

  if not @own_line.is_empty() {
    <p class="own-line">
      "Your line: "
      for i, at in @own_line key i {
        if i > 0 { " → " }
        <Isolated text={@chart.stars[at].name}/>
      }
    </p>
  }
  <figure>
    <Zoomable label="Who has passed on {sight_name}">
      <Sky chart={@chart} own_line={@own_line}/>
    </Zoomable>
    <figcaption class="row muted">
      <span class="key here">"Here now"</span>
      <span class="key">"Has left"</span>
      <span>"Past the dotted line, nobody is suggested as a teacher."</span>
    </figcaption>
  </figure>
}

view Sky(chart: Chart, own_line: List<Int>) {
  live last_column = max(furthest_teacher + 1, chart.stars.map(it => it.steps).max() else 0)
  live width = F64(@last_column + 1) * column_width
  live height = top_margin + F64(max(chart.rows, 2)) * row_height
  live horizon = F64(furthest_teacher + 1) * column_width

  <svg viewBox="0 0 {@width} {@height}" role="img" aria-label="The lessons that are listed below">
    for steps in 0..=@last_column {
      <text class="heading" x={(F64(steps) + 0.5) * column_width} y="30">
        if steps == 0 { "Guide" } else { {steps.with_noun("lesson", "lessons")} }
      </text>
    }
    <line class="horizon" x1={@horizon} x2={@horizon} y1="0" y2={@height}/>
    for i, star in chart.stars key i {
      teacher = chart.stars[star.teacher else continue]
      <line
        class="lesson"
        class.own={own_line.has(i)}
        x1={x_of(teacher)}
        y1={y_of(teacher)}
        x2={x_of(star)}
        y2={y_of(star)}
      />
    }
    for i, star in chart.stars key i { <Person star={star}/> }
  </svg>
}

view Person(star: Star) {
  <g class="star" class.left={star.link?.is_here == false} class.own={star.link?.is_mine == true}>
    <circle class="glow" cx={x_of(star)} cy={y_of(star)} r={if star.steps == 0 { 20 } else { 13 }}/>
    <circle class="core" cx={x_of(star)} cy={y_of(star)} r={if star.steps == 0 { 9 } else { 5 }}/>
    // Only the browser knows how wide a name is, and it can only shorten one that's in HTML.
    <foreignObject
      x={x_of(star) - label_width / 2.0}
      y={y_of(star) + (if star.steps == 0 { 20.0 } else { 11.0 })}
      width={label_width}
      height={label_height}
    >
      <div class="label" dir="auto">{star.name}</div>
    </foreignObject>
  </g>
}
