// Pieces that the screens' side panels share.
import ./timing
import ./tower { Tower, tower_count }

// The button that moves the game on. Each screen has one in the same place, so it ignores the
// second half of a double click, which was aimed at the screen before.
pub view StepButton(on.step, children: view(), ...button) {
  <button class="primary step" on.click={if event.click_count < 2 { on.step() }} ...>
    children()
  </button>
}

pub view TowerHeading(tower: Tower, index: Int) {
  <hgroup class="tower-heading">
    <p class="eyebrow">"Tower {index + 1} of {tower_count}"</p>
    <h2>{tower.design.title}</h2>
    <p class="facts">"{tower.floors} floors · {timing.meters_text(tower.shaft)} shaft"</p>
  </hgroup>
}
