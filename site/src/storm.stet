// The screen for a tower whose answer is locked. The storm plays with and without the pendulum.
import ./building { Building }
import ./controls { StepButton, TowerHeading }
import ./game { Answer }
import ./mug { Mug }
import ./pose { Pose }
import ./replay { Replay }
import ./scenery { Gusting, Scenery }
import ./shaft { Shaft, Weight, Winch }
import ./stopwatch { stopwatch }
import ./sway_trace { SwayTrace }
import ./timing { meters_text }
import ./tower { Tower }
import ./wind { storm_ticks }

pub view Storm(answer: Answer, index: Int, on.leave) {
  var is_skipped = false

  live replay = Replay(answer)
  live clock = stopwatch()

  // This is none once the storm is over.
  live tick = if @is_skipped { none } else { @replay.tick_at(@clock.seconds) }
  live poses = pose.in_storm(@replay, @tick else (storm_ticks - 1))

  <div class="screen">
    <Scenery>
      <Rider tower={answer.tower} pose={@poses.bare} has_pendulum={false}/>
      <Rider tower={answer.tower} pose={@poses.damped} has_pendulum={true}/>
      <figure class="pane cutaway">
        <figcaption>"Inside the shaft"</figcaption>
        <Shaft
          tower={answer.tower}
          label="Your weight, swinging on {meters_text(answer.cable)} of cable"
        >
          <Winch cable={answer.cable}/>
          <Weight cable={answer.cable} pose={@poses.damped}/>
        </Shaft>
      </figure>
    </Scenery>
    <section class="panel">
      <TowerHeading tower={answer.tower} index={index}/>
      if @tick is some(tick) {
        <h3>"The storm is back"</h3>
        <p>
          "Your cable is locked at {meters_text(answer.cable)}. "
          "Both towers get the very same gusts, shown at {@replay.speed()}× speed."
        </p>
        <SwayTrace replay={@replay} ticks={tick}/>
        <footer>
          <StepButton autofocus on.step={@is_skipped = true}>"Skip to the result"</StepButton>
        </footer>
      } else {
        <SwayTrace replay={@replay} ticks={storm_ticks}/>
        <footer>
          <StepButton autofocus on.step={on.leave()}>"Next tower"</StepButton>
        </footer>
      }
    </section>
  </div>
}

// One of the two towers that ride out the storm.
view Rider(tower: Tower, pose: Pose, has_pendulum: Bool) {
  live caption = if has_pendulum { "With your pendulum" } else { "With no pendulum" }

  <figure class="pane" class.damped={has_pendulum} class.bare={not has_pendulum}>
    <figcaption>{@caption}</figcaption>
    <Building
      tower={tower}
      pose={pose}
      label="{tower.design.title}: {@caption}"
      has_pendulum={has_pendulum}
    />
    <Gusting push={pose.frame.push}/>
    <Mug pose={pose}/>
  </figure>
}
