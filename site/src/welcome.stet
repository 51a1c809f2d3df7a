// The first screen.
import ./building { Building }
import ./pose { Pose }
import ./scenery { Scenery }
import ./session
import ./stopwatch { stopwatch }
import ./tower { Design, Tower }

const skyline = [
  example(:ziggurat, floors: 48, period: 24),
  example(:pagoda, floors: 112, period: 62),
  example(:blade, floors: 76, period: 39),
]

fn example(design: Design, floors: Int, period: Int) -> Tower {
  Tower { ..tower.invent_skyline(0)[0], design, floors, period }
}

pub view Welcome() {
  <Introduction title="Every tower sways to its own beat.">
    <button class="step" autofocus on.click={session.start()}>"Start"</button>
    <small>"Ten towers, about six minutes"</small>
  </Introduction>
}

// Its children are its buttons.
pub view Introduction(title: Str, children: view()) {
  live clock = stopwatch()

  <div class="screen welcome">
    <Scenery>
      for shown in skyline key shown.design {
        <div class="pane">
          <Building
            tower={shown}
            pose={Pose.rocking(shown, @clock.seconds)}
            label="{shown.design.title}, swaying"
          />
        </div>
      }
    </Scenery>
    <section class="panel">
      <h2>{title}</h2>
      <p>
        "Hang a heavy pendulum inside that swings to the same beat, and it soaks up the storm. "
        "Can you judge its length by eye?"
      </p>
      <ol class="steps">
        <li><strong>"Watch"</strong>" a tower rock."</li>
        <li><strong>"Pay out cable."</strong>" The weight won’t swing until you lock it."</li>
        <li>
          <strong>"Ride out the storm,"</strong>" and try to save the coffee on the top floor."
        </li>
      </ol>
      <footer>children()</footer>
    </section>
  </div>
}
