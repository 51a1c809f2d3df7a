// The closing chart, of timing against length. Each answer is a dot at the cable that was chosen
// and the time that its tower took, so a perfect answer lands on the pendulum's true curve.
import ./game { Answer }
import ./intuition { Finding }
import ./timing { from_tenths, meters_text, quickest_period, seconds_text, slowest_period }

const most_meters = 15.0
const most_seconds = 8.0
const per_meter = 44.0
const per_second = 56.0
const width = most_meters * per_meter
const height = most_seconds * per_second

fn x_of(meters: F64) -> F64 { (meters * per_meter).round_to(1) }
fn y_of(seconds: F64) -> F64 { (height - seconds * per_second).round_to(1) }

// A line through the lengths that go with a range of times, given in tenths of a second.
fn curve(from: Int, to: Int, meters_for: fn(F64) -> F64) -> Text {
  var points = List<Text>()
  for tenths in from..=to {
    seconds = from_tenths(tenths)
    meters = meters_for(seconds)
    if meters <= most_meters { points.push("{x_of(meters)},{y_of(seconds)}") }
  }

  points.join(" ")
}

pub view Chart(answers: [Answer], finding: Finding, id_prefix: Literal) {
  <figure class="chart">
    <figcaption id="{id_prefix}chart-key">
      <h3>"How slowly timing grows with length"</h3>
      <p class="legend">
        <span class="key-best">"A real pendulum"</span>
        if finding.caught_on_at is some(number) {
          <span class="key-yours">"Your cables from tower {number} on, and their trend"</span>
          <span class="key-early">"Before you caught on, so left out of the trend"</span>
        } else {
          <span class="key-yours">"Your ten cables, and their trend"</span>
        }
        <span class="key-straight">"If timing kept pace with length"</span>
      </p>
    </figcaption>
    <Plot
      answers={answers}
      caught_on_at={finding.caught_on_at}
      id_prefix={id_prefix}
      label="Your cables against a real pendulum’s curve. The table below has the figures."
    >
      <polyline class="straight" points={curve(0, 80, seconds => seconds / 2.0)}/>
      <polyline class="truth" points={curve(0, 77, timing.meters_for)}/>
      <polyline
        class="trend"
        points={curve(quickest_period, slowest_period, seconds => finding.rule.meters_for(seconds))}
      />
    </Plot>
  </figure>
}

// The dots alone, for a player who has yet to find their pattern.
pub view ChartSoFar(answers: [Answer]) {
  <figure class="chart">
    <figcaption class="legend">
      <span class="key-dot">"Your cable"</span>
      <span class="key-target">"The best cable"</span>
    </figcaption>
    <Plot
      answers={answers}
      caught_on_at={none}
      id_prefix="so-far-"
      label="Your cables so far, each joined to its best. The table has the figures."
    ></Plot>
  </figure>
}

// Its children are drawn under the dots.
view Plot(answers: [Answer], caught_on_at: Int?, id_prefix: Literal, label: Str, children: view()) {
  <svg viewBox="-54 -18 {width + 76.0} {height + 78.0}" role="img" aria-label={label}>
    <Axes/>
    children()
    for i, answer in answers key i { <Miss answer={answer}/> }
    for i, answer in answers key i {
      <Dot
        answer={answer}
        id_prefix={id_prefix}
        number={i + 1}
        is_early={caught_on_at is some(turn) and i + 1 < turn}
      />
    }
  </svg>
}

view Axes() {
  for seconds in 0..=8 by 2 {
    y = y_of(F64(seconds))
    <path class="grid" d="M 0 {y} H {width}"/>
    <text class="tick" x="-10" y={y + 5.0} text-anchor="end">"{seconds}"</text>
  }
  for meters in 0..=15 {
    x = x_of(F64(meters))
    <path class="grid" d="M {x} {height} v 6"/>
    <text class="tick" x={x} y={height + 25.0} text-anchor="middle">"{meters}"</text>
  }
  <text class="title" x={width / 2.0} y={height + 54.0}>"Cable length in meters"</text>
  <text class="title" transform="translate(-36 {height / 2.0}) rotate(-90)">
    "Seconds there and back"
  </text>
}

// Joins an answer to the place on the curve where it belonged.
view Miss(answer: Answer) {
  live y = y_of(answer.tower.seconds())
  live best = x_of(from_tenths(answer.tower.best_cable()))

  <line class="miss" x1={x_of(from_tenths(answer.cable))} x2={@best} y1={@y} y2={@y}/>
  <circle class="target" cx={@best} cy={@y} r="4.5"/>
}

view Dot(answer: Answer, id_prefix: Literal, number: Int, is_early: Bool) {
  live tower = answer.tower

  <g
    id="{id_prefix}answer-{number}"
    class="answer"
    class.early={is_early}
    transform="translate({x_of(from_tenths(answer.cable))} {y_of(@tower.seconds())})"
  >
    <title>
      "{@tower.design.title} took {seconds_text(@tower.seconds())}. "
      "You chose {meters_text(answer.cable)}, and the best was {meters_text(@tower.best_cable())}."
    </title>
    if is_early { <rect x="-10" y="-10" width="20" height="20"/> } else { <circle r="11"/> }
    <text y="4.5">"{number}"</text>
  </g>
}
