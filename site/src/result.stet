// How one answer did, shown in the side panel once its storm is over.
import icons { Icon }
import ./game { Answer }
import ./in_view { ScrollIntoView }
import ./replay { Outcome, Points, Replay }
import ./sway_trace { SwayTrace }
import ./timing { Cable, from_tenths, meters_text, seconds_for, seconds_text }
import ./wind { storm_ticks }

table headline(points: Points) -> Str {
  97..=100 => "In perfect step"
  80..=96  => "Nicely calmed"
  50..=79  => "It took the edge off"
  20..=49  => "Out of step"
  else     => "Along for the ride"
}

fn miss_text(answer: Answer) -> Text {
  excess = answer.cable - answer.tower.best_cable()
  if excess == 0 { return "That’s exactly the best cable." }
  "Your cable was {meters_text(excess.abs())} too {if excess < 0 { "short" } else { "long" }}."
}

fn cut_text(outcome: Outcome) -> Text {
  yours = if outcome.cut > 0 {
    "It cut the sway by {outcome.cut}%"
  } else {
    "It didn’t cut the sway"
  }

  if outcome.cut >= outcome.best_cut { return "{yours}." }
  "{yours}, where the best would cut {outcome.best_cut}%."
}

pub view Result(replay: Replay, is_last: Bool, on.again, on.leave) {
  live outcome = replay.outcome()
  live tower = replay.answer.tower

  <ScrollIntoView id="grade"/>
  <div id="grade" class="grade">
    <h3>{headline(@outcome.points)}</h3>
    <p class="points"><strong>"{@outcome.points}"</strong>" / 100"</p>
  </div>
  <p id="verdict" class="verdict">"{miss_text(replay.answer)} {cut_text(@outcome)}"</p>
  <dl class="timings">
    <div>
      <dt>"The tower"</dt>
      <dd>{seconds_text(@tower.seconds())}</dd>
      <dd>"there and back"</dd>
    </div>
    <Timing label="Your cable" cable={replay.answer.cable} class="yours"/>
    <Timing label="Best cable" cable={@tower.best_cable()} class="best"/>
  </dl>
  <SwayTrace replay={replay} ticks={storm_ticks}/>
  <footer>
    <button class="step" autofocus aria-describedby="verdict" on.click={on.leave()}>
      if is_last { "See your chart" } else { "Next tower" }
    </button>
    <button class="ghost" on.click={on.again()}><Icon name={icons.wind}/>"Replay"</button>
  </footer>
}

view Timing(label: Str, cable: Cable, ...div) {
  <div ...>
    <dt>{label}</dt>
    <dd>{seconds_text(seconds_for(from_tenths(cable)))}</dd>
    <dd>"at {meters_text(cable)}"</dd>
  </div>
}
