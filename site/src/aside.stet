// A note about real structures, with a different one for each tower. None gives a length or a
// time, since that would be a clue.
const notes: List<Text> = [
  "Taipei 101 hangs a golden steel ball of 660 tonnes near its top, and visitors can watch it move.",
  "A heavier weight wouldn’t swing any slower. It’s the length that sets the time.",
  "Real towers bend far less than these. It’s seasickness, more than safety, that usually calls for a damper.",
  "In a typhoon in 2015, Taipei 101’s ball swung about a meter from its resting place.",
  "Shanghai Tower’s weight is 1,000 tonnes, and magnets brake it without touching it.",
  "London’s Millennium Bridge wobbled so much that it shut two days after opening. Dampers cured it.",
  "Some towers use a tank of water for a pendulum, shaped so that it sloshes in time.",
  "The little dumbbells on power lines do the same job, soaking up the wind’s hum.",
  "New York’s Citigroup Center was given a 400-ton block of concrete that slides on oil.",
  "A tuned weight lags a quarter of a swing behind its tower, so it always pulls against the motion.",
]

pub view Aside(index: Int) {
  <aside>
    <p class="eyebrow">"In the real world"</p>
    <p>{notes[index]}</p>
  </aside>
}
