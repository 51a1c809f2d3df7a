// The screen for a tower that has no answer yet. The player watches it, and then pays out cable.
import icons { Icon }
import ./aside { Aside }
import ./building { Building }
import ./heading { TowerHeading }
import ./in_view { ScrollIntoView }
import ./pose { Pose, watch_seconds }
import ./presses { grace_period }
import ./scenery { Scenery }
import ./shaft { Clamps, Shaft, Weight, Winch }
import ./stopwatch { stopwatch }
import ./timing { Cable, meters_text, shortest_cable }
import ./tower { Tower }

pub view Tuning(tower: Tower, index: Int, is_paused: Bool, on.lock: Cable) {
  var is_watching = true

  // The id of the pointer that's holding the weight.
  var held_by: Int? = none

  // This is none until the player has touched the winch, so that a stray press can't lock a guess
  // that they never made.
  var chosen: Cable? = none

  live clock = stopwatch(@is_watching and not is_paused)
  live grace = grace_period()
  live cable = @chosen else shortest_cable
  live pose = if @is_watching { Pose.watched(tower, @clock.seconds) } else { Pose.at_rest() }

  task end_watch {
    run while @is_watching and @clock.seconds >= watch_seconds and @held_by is none

    @grace.begin(vacating: "#got-it")
    @is_watching = false
  }

  // A dialog takes the pointer away, so its release might never be heard.
  task drop_weight {
    run while is_paused

    @held_by = none
  }

  fn watch_again() {
    @clock.reset()
    @held_by = none
    @is_watching = true
  }

  fn pay_out(length: Int) { @chosen = tower.fit(length) }

  fn grab(event: PointerEvent) {
    if event.button == 0 and @held_by is none { @held_by = event.id }
    drag(event)
  }

  fn drag(event: PointerEvent) {
    if @held_by == event.id { pay_out(shaft.length_at(event)) }
  }

  // Moving the weight says that the player has seen enough. The watch doesn't end until they let
  // go, since on a small screen the new panel would move the shaft under their finger.
  fn let_go() {
    if @held_by is none { return }
    @held_by = none
    if @is_watching { presses.note_new_screen() }
    @is_watching = false
  }

  <div class="screen">
    <Scenery>
      <figure class="pane">
        <figcaption>
          if @is_watching { "Swaying at true speed" } else { "A lull in the storm" }
        </figcaption>
        <Building tower={tower} pose={@pose} label={tower.design.title}/>
      </figure>
      <figure class="pane cutaway">
        <figcaption>"The shaft, in meters"</figcaption>
        <Shaft
          tower={tower}
          label="The weight, clamped on {meters_text(@cable)} of cable"
          class="draggable"
          on.pointerdown={grab(event)}
          on.pointermove={drag(event)}
          on.pointerup={if @held_by == event.id { let_go() }}
          on.pointercancel={let_go()}
        >
          <Winch cable={@cable}/>
          <Weight cable={@cable} pose={@pose}/>
          <Clamps cable={@cable}/>
        </Shaft>
      </figure>
    </Scenery>
    <section class="panel">
      <TowerHeading tower={tower} index={index}/>
      if @is_watching {
        <Watching seconds={@clock.seconds}/>
        <Aside index={index}/>
        <footer>
          <button id="got-it" class="step" autofocus on.click={@is_watching = false}>
            "I’ve got it"
          </button>
        </footer>
      } else {
        <WinchControls
          tower={tower}
          cable={@cable}
          on.pay_out={pay_out(value)}
          on.enter={if @chosen is not none { on.lock(@cable) }}
        />
        <Aside index={index}/>
        <footer>
          <button
            class="step"
            disabled={@chosen is none or @grace.is_running}
            on.click={on.lock(@cable)}
          >
            <Icon name={icons.lock}/>
            "Lock the cable"
          </button>
          <button class="ghost" disabled={@grace.is_running} on.click={watch_again()}>
            <Icon name={icons.eye}/>"Watch again"
          </button>
        </footer>
      }
    </section>
  </div>
}

view Watching(seconds: F64) {
  <ScrollIntoView id="scenery"/>
  <h3>"Feel its rhythm"</h3>
  <p>"How long does it take to sway there and back? Count, hum or nod along."</p>
  <progress aria-label="Time watched" max={watch_seconds} value={seconds}></progress>
}

view WinchControls(tower: Tower, cable: Cable, on.pay_out: Int, on.enter) {
  live length: Int = cable

  <h3>"Pay out cable"</h3>
  <p>"Drag the weight to the length that would swing in time with the tower."</p>
  <div class="winch">
    <button class="icon" aria-label="Shorter" on.click={on.pay_out(cable - 1)}>
      <Icon name={icons.minus}/>
    </button>
    <span class="length">{meters_text(cable)}</span>
    <button class="icon" aria-label="Longer" on.click={on.pay_out(cable + 1)}>
      <Icon name={icons.plus}/>
    </button>
    <input
      type="range"
      aria-label="Cable length"
      aria-valuetext={meters_text(cable)}
      autofocus
      min={shortest_cable}
      max={tower.longest_cable()}
      value={@length}
      on.input={on.pay_out(value)}
      on.keydown.enter.prevent={on.enter()}
    />
  </div>
  <p class="hint">
    "One clue: a grandfather clock’s 1 m pendulum takes 2 seconds, there and back."
  </p>
}
