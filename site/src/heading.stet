// The top of the side panel while a tower is in play.
import ./timing
import ./tower { Tower, tower_count }

pub view TowerHeading(tower: Tower, index: Int) {
  <hgroup class="tower-heading">
    <p class="eyebrow">"Tower {index + 1} of {tower_count}"</p>
    <h2>{tower.design.title}</h2>
    <p class="facts">"{tower.floors} floors · {timing.meters_text(tower.shaft)} shaft"</p>
  </hgroup>
}
