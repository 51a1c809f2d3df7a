// The screen for a tower whose answer is locked. The storm plays with and without the pendulum.
import ./building { Building }
import ./heading { TowerHeading }
import ./game { Answer }
import ./in_view { ScrollIntoView }
import ./mug { Mug }
import ./pose { Pose }
import ./presses { grace_period }
import ./replay { Replay }
import ./result { Result }
import ./scenery { Gusting, Scenery }
import ./shaft { BestWeight, Shaft, Weight, Winch }
import ./stopwatch { stopwatch }
import ./sway_trace { SwayTrace }
import ./timing { meters_text }
import ./tower { Tower, tower_count }

pub view Storm(answer: Answer, index: Int, is_paused: Bool, on.leave) {
  var is_over = false

  live replay = Replay(answer)
  live storm_clock = stopwatch(not @is_over and not is_paused)
  live calm_clock = stopwatch(@is_over and not is_paused)
  live grace = grace_period()

  // This is none once the storm is over.
  live tick = if @is_over { none } else { @replay.tick_at(@storm_clock.seconds) }
  live poses = if @tick is some(tick) {
    pose.in_storm(@replay, tick)
  } else {
    pose.afterward(@replay, @calm_clock.seconds)
  }

  task end_storm {
    run while not @is_over and @tick is none

    @grace.begin()
    @is_over = true
  }

  fn blow_again() {
    @storm_clock.reset()
    @calm_clock.reset()
    @is_over = false
  }

  <div class="screen">
    <Scenery>
      <Rider tower={answer.tower} pose={@poses.bare} has_pendulum={false}/>
      <Rider tower={answer.tower} pose={@poses.damped} has_pendulum={true}/>
      <figure class="pane cutaway">
        <figcaption>
          if @is_over {
            <span class="yours">"Yours"</span>
            " and "
            <span class="best">"the best"</span>
            ", at true speed"
          } else {
            "Inside the shaft"
          }
        </figcaption>
        <Shaft
          tower={answer.tower}
          label="Your weight, swinging on {meters_text(answer.cable)} of cable"
        >
          <Winch cable={answer.cable}/>
          if @is_over {
            <BestWeight
              cable={answer.tower.best_cable()}
              pose={Pose.of_best(answer, @calm_clock.seconds)}
            />
          }
          <Weight cable={answer.cable} pose={@poses.damped}/>
        </Shaft>
      </figure>
    </Scenery>
    <section class="panel">
      <TowerHeading tower={answer.tower} index={index}/>
      if @tick is some(tick) {
        <Blowing replay={@replay} tick={tick} on.skip={@is_over = true}/>
      } else {
        // Its buttons aren't shown as disabled during the grace period, since one has to take the
        // focus.
        <Result
          replay={@replay}
          is_last={index + 1 == tower_count}
          on.again={blow_again()}
          on.leave={on.leave()}
        />
      }
    </section>
  </div>
}

view Blowing(replay: Replay, tick: Int, on.skip) {
  <ScrollIntoView id="scenery"/>
  <h3>"The storm is back"</h3>
  <p>
    "Your cable is locked at {meters_text(replay.answer.cable)}. "
    "Both towers get the very same gusts, shown at {replay.speed()}× speed."
  </p>
  <SwayTrace replay={replay} ticks={tick}/>
  <footer>
    <button class="step" autofocus on.click={on.skip()}>"Skip to the result"</button>
  </footer>
}

// One of the two towers that ride out the storm.
view Rider(tower: Tower, pose: Pose, has_pendulum: Bool) {
  live caption = if has_pendulum { "Your pendulum" } else { "No pendulum" }

  <figure class="pane" class.damped={has_pendulum} class.bare={not has_pendulum}>
    <figcaption>{@caption}</figcaption>
    <Building
      tower={tower}
      pose={pose}
      label="{tower.design.title}: {@caption}"
      has_pendulum={has_pendulum}
    />
    <Gusting push={pose.frame.push}/>
    <Mug pose={pose}/>
  </figure>
}
