import ./building { Building }
import ./pose { Pose }
import ./scenery { Scenery }
import ./stopwatch { stopwatch }
import ./tower

const towers = tower_list()
fn tower_list() -> List<tower.Tower> { tower.invent_skyline(7) }

view Page() {
  live clock = stopwatch()

  <main class="dark">
    <Scenery>
      for i, shown in towers key i {
        <Building
          tower={shown}
          pose={Pose.rocking(shown, @clock.seconds)}
          label={shown.design.title}
        />
      }
    </Scenery>
  </main>
}
